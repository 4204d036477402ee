# Reviews

## 2027-01-09, at e14b9eb

One small bug, which only costs space. No sample came back wrong, and nothing panicked or hung.

### Bug: two spikes on dead voltages are taken for the mains cycle

**Input.** One block of a test with current only: 49.7 Hz currents, and voltages that are just noise,
apart from a two-sample spike on Va at each frame that's named.

    # python3 spikes.py 10000 10100 | mwp pack - - | mwp check -
    import math, random, struct, sys
    random.seed(1)
    spikes = {int(a) + k: v for a in sys.argv[1:] for k, v in ((0, -20000), (1, 20000))}
    for i in range(262144):
        amps = [10000 * math.sin(math.tau * (49.7 * i / 12800 - k / 3)) for k in range(3)]
        frame = [round(x + random.gauss(0, 1.6)) for x in [spikes.get(i, 0), 0, 0] + amps]
        sys.stdout.buffer.write(struct.pack("<6h", *frame))

**The right answer** is about 1,018 cycles a channel, in about 585,000 bytes, as with no spike or one.
NOTES.md says that the cycles are those "of the currents if the voltages have no tone at all", and two
spikes aren't a tone.

**What it did.** It lost the currents' cycle for the whole block. The samples were still exact.

| Spikes at | Cycles a channel | Packed bytes |
|-|-|-|
| 10000 | 1,018 | 584,826 |
| 10000 and 10100 | 2,616 | 954,397 (63% more) |
| 10000 and 30000 | 11 | 752,538 (29% more) |

### For the owner to decide

I saw each of these. They look deliberate, or README.md or NOTES.md names them, but they could hurt.
The worst is first.

1. **Should `--remove --force` replace a packed file that may be the only copy?** A script that uses
   both can lose a recording, with exit code 0 every time. NOTES.md and README.md both suggest
   `--force` for a recording that was unfinished, so it may well end up in the script.
   - A recorder that closes its file between writes isn't noticed, and its next write starts the file
     again. The next night's run replaced the packed 9 MB with the 12 bytes written since.
   - Two such runs at once, from different recordings into one existing file, both exited with 0. Both
     recordings were removed, and only one's packed file was left.
2. **Should a live recording under `--force` be lost at Ctrl-C?** If the name exists, the old file stays,
   and nothing is printed. After 25 MB of input, all that was left of it was the hidden file of item 5.
3. **Should `--force` replace a file that a live `pack` is still writing?** It does, with exit code 0.
   The live run goes on into a file with no name, and only exits with 3 when its input ends.
4. **Should `cut` say so when a file holds blocks of two recordings?** `check` refuses each of these,
   but `cut` exits with 0 and says nothing.
   - With B's first 700,000 bytes written over A's, `cut --to 100` gives B's frames. A's sound blocks
     can't be cut at all: it says that the file is "cut short".
   - If both begin with 262,144 frames of silence, a stretch from the foreign part gives its frames.
   - After `cat A B`, a cut with no `--to` gives just A.
5. **Should Ctrl-C or SIGTERM remove the unfinished output?** It stays as a hidden file, such as
   `.day.raw.af63df4c8601f1a5.saving~`, until the same name is written again. A stopped `unpack` left
   123 MB, and a day's could be 13 GB, on a disk that's short of room. No page mentions it.
6. **Should a failed read keep the block that's filling, as a signal does?** A reset connection after
   5,000,000 bytes kept 3,145,728. A terminal line that hung up after 120,000 kept none. Both exited
   with 3.
7. **Should `cut` get past damage to the start?** With the first 512 bytes zeroed, no frame can be cut,
   though every block but the first is sound.
8. **Should `--remove` pass on the recording's date and mode, as gzip does?** Frames have no time in
   them, so the date may be the only record of when they were made. A recording with mode 600 became a
   packed file with 644 and today's date.
9. **Are an inverter's voltages ever recorded?** With a PWM carrier at 21 times the mains frequency, at
   100,000 frames a second, the carrier is followed. That took 7.7 bits a sample, against 3.1 with the
   voltages and currents swapped.

### What else I tried

- 9,000 generated recordings at 16, 24 and 32 bits, with cycles around both limits, clipping, offsets,
  phase jumps, spikes and outages. All came back exactly, and no block failed `pack`'s check.
- Sweeps, odd wiring, dips and meter test waveforms, looking at the cycles found and the bits taken.
- 12,000 cuts from 3,000 files with blocks damaged, lost, repeated, swapped or foreign, some holding
  packed files, against a model. They differed only where a foreign block came first (item 4).
- Flipped bits and cut ends in all three versions, odd positions and `--header` sizes, and `pack` piped
  into itself.
- 52 GB, nearly all silence, with more than 2^32 frames. It packed in 60 s, and cuts took under 0.1 s,
  even past 100 MB of damage.
- Live input from pipes, sockets and a terminal, with signals, kills, stalls of 130 s at either end,
  and closed or full outputs.
- `--remove` with links, odd names, rival runs and the order of its syncs, and on a recording that's
  appended to, shortened, renamed or mapped meanwhile.

I didn't try a network disk, another user's files or a real power cut.

## 2027-01-09, again, at afd2af5

This looked where the review above didn't, and found two bugs. The first loses samples with no
warning, but only from an unusual kind of input. The second only costs space.

### Bug 1: a live recording that arrives in packets over 4,096 bytes loses samples, with exit code 0

**Input.** Standard input is a socket that keeps packets apart, such as UDP or a Unix packet socket.
The recorder sends one cycle in each, which at 24 bits is 256 frames, or 4,608 bytes.

    # mwp demo --bits 24 lab.raw; python3 packets.py 4608; mwp unpack lab.mwp - | cmp - lab.raw
    import socket, subprocess, sys
    raw, size = open("lab.raw", "rb").read(), int(sys.argv[1])
    ours, theirs = socket.socketpair(type=socket.SOCK_SEQPACKET)
    pack = subprocess.Popen("mwp pack --force --bits 24 - lab.mwp".split(), stdin=theirs)
    for at in range(0, len(raw), size): ours.send(raw[at:at + size])
    ours.close()
    print(pack.wait())

**The right answer** is all 13,824,000 bytes, or else a refusal. SPEC.md says that every sample is
exact, and README.md takes any input that isn't a regular file as a live recording. `cat` gets every
byte from such a socket.

**What it did.** It dropped the first packet's last 512 bytes, printed nothing and exited with 0.
`check` says "intact: 13,823,488 bytes". That isn't a whole number of frames lost, so every later
frame is out of step, and it packed to 23 bits a sample instead of 8.

Packets of 60,000 bytes lost 99,520 in all. Over UDP, packets of 6,144 lost 2,048. Packets of up to
4,096 bytes lost nothing, and nor did pipes.

### Bug 2: a disturbance in part of a block loses a sound mains cycle for all of it

The review above found a cycle that isn't there. Here, one that is there is missed.

**Input.** One block of 49.7 Hz voltages, with either of these:
- `bursts N` adds 15 ms of spikes every 300 ms, as in a meter's fast transient test. N is the size of
  the currents.
- `gap N` has four seconds of -32768 from second N on, which is how COMTRADE marks missing samples.

The script is:

    # python3 upset.py bursts 0 | mwp pack - - | mwp check -
    import math, random, struct, sys
    random.seed(1)
    kind, number = sys.argv[1], int(sys.argv[2])
    for i in range(262144):
        wave = [math.sin(math.tau * (49.7 * i / 12800 - k / 3)) for k in range(3)]
        pulse = 20000 * (kind == "bursts" and i % 3840 < 192 and i % 3 == 0)
        amps = number if kind == "bursts" else 6000
        frame = [10000 * x + pulse for x in wave] + [amps * x for x in wave]
        frame = [round(x + random.gauss(0, 1.6)) for x in frame]
        if kind == "gap" and number <= i / 12800 < number + 4: frame = [-32768] * 6
        sys.stdout.buffer.write(struct.pack("<6h", *frame))

**The right answer** is 1,018 cycles a channel each time. NOTES.md says that "the cycles are those of
the voltages", and these are clean for at least 80% of the block. None of its exceptions applies.

**What it did.** It used cycles of exactly 256 samples for the whole block, whatever the frequency. It
did so at 60 Hz too. The samples were still exact.

| Arguments | Cycles a channel | Packed bytes |
|-|-|-|
| `bursts 6000` | 1,018 | 646,393 |
| `bursts 0` | 1,024 | 785,085 (21% more) |
| `gap 6` | 1,018 | 469,153 |
| `gap 4` | 1,024 | 671,169 (43% more) |

So did 100 full-scale spikes a second on every channel, and loud noise in place of Vc with no load.

### For the owner to decide

I saw both of these. They follow on from the nine above.

10. **Should README.md warn against packing an old file again in place?** It says to unpack a file in
    version 1 or 2 and pack it again. The short way is `mwp unpack x.mwp - | mwp pack --force - x.mwp`.
    If the file is damaged, `unpack` says so, but `pack` still replaces it with the part before the
    damage, and exits with 0. One wrong byte in the first block left "intact: 0 bytes". In a version 3
    file, `cut` could have rescued the other 6 MB.
11. **Should `cut` get past a sector that can't be read?** A failing disk gives read errors as well as
    wrong bytes. With one injected in the first block, a cut from the third gave nothing, and exited
    with 3. Every cut reads that block, so the file has to be copied off with another tool first.

### What else I tried

- About 4,400 runs of `pack`, `pack --remove`, `unpack` and `cut` with system calls made to fail by
  strace. None lost a recording or spoiled an old file. One gave a wrong answer, which I don't count,
  since I know of no disk that does it: if every `preadv2` fails with EOPNOTSUPP, even with no flags,
  `pack - out < file` packs nothing and exits with 0.
- Standard streams that are closed, full, non-blocking, appended to or deleted files, and a redirected
  file that's slow, or shrinks or grows. Paths with `..`, `/./`, a final slash or 255 bytes.
- Live input at the recorder's own pace, a frame at a time and in bursts, for up to a minute each.
  Blocks were written on time, and memory stayed flat.
- Two signals in quick succession, `timeout`, closing the terminal, stopping and resuming, an input
  that never waits, and 300 Ctrl-Cs of a whole pipeline under `--force`.
- From 1 to 64 cores, and AVX2 (under valgrind) against AVX-512 at each sample size. The packed bytes
  were the same.
- Strong harmonics, large offsets, phases swapped in mid-block, a counter or a clock pulse in place of
  a voltage, and 600 to 1,600,000 frames a second. The cycle was followed in each. It was missed in a
  block that was nearly all outage, with a signal of only 30 counts.
- Inputs meant to be slow. The worst was cycles of 12 samples, which packed at 40 MB a second.
- Cuts from a day's file that was split and joined in the wrong order, or copied as text. Each cut
  took under 2 s.

I didn't try a network disk, another user's files, a block device or a real power cut.
