# Reviews

## 2027-01-09, at e14b9eb

One small bug, which only costs space. No sample came back wrong, and nothing panicked or hung.

### Bug: two spikes on dead voltages are taken for the mains cycle

**Input.** One block of a test with current only: 49.7 Hz currents, and voltages that are just noise,
apart from a two-sample spike on Va at each frame that's named.

    # python3 spikes.py 10000 10100 | mwp pack - - | mwp check -
    import math, random, struct, sys
    random.seed(1)
    spikes = {int(a) + k: v for a in sys.argv[1:] for k, v in ((0, -20000), (1, 20000))}
    for i in range(262144):
        amps = [10000 * math.sin(math.tau * (49.7 * i / 12800 - k / 3)) for k in range(3)]
        frame = [round(x + random.gauss(0, 1.6)) for x in [spikes.get(i, 0), 0, 0] + amps]
        sys.stdout.buffer.write(struct.pack("<6h", *frame))

**The right answer** is about 1,018 cycles a channel, in about 585,000 bytes, as with no spike or one.
NOTES.md says that the cycles are those "of the currents if the voltages have no tone at all", and two
spikes aren't a tone.

**What it did.** It lost the currents' cycle for the whole block. The samples were still exact.

| Spikes at | Cycles a channel | Packed bytes |
|-|-|-|
| 10000 | 1,018 | 584,826 |
| 10000 and 10100 | 2,616 | 954,397 (63% more) |
| 10000 and 30000 | 11 | 752,538 (29% more) |

### For the owner to decide

I saw each of these. They look deliberate, or README.md or NOTES.md names them, but they could hurt.
The worst is first.

1. **Should `--remove --force` replace a packed file that may be the only copy?** A script that uses
   both can lose a recording, with exit code 0 every time. NOTES.md and README.md both suggest
   `--force` for a recording that was unfinished, so it may well end up in the script.
   - A recorder that closes its file between writes isn't noticed, and its next write starts the file
     again. The next night's run replaced the packed 9 MB with the 12 bytes written since.
   - Two such runs at once, from different recordings into one existing file, both exited with 0. Both
     recordings were removed, and only one's packed file was left.
2. **Should a live recording under `--force` be lost at Ctrl-C?** If the name exists, the old file stays,
   and nothing is printed. After 25 MB of input, all that was left of it was the hidden file of item 5.
3. **Should `--force` replace a file that a live `pack` is still writing?** It does, with exit code 0.
   The live run goes on into a file with no name, and only exits with 3 when its input ends.
4. **Should `cut` say so when a file holds blocks of two recordings?** `check` refuses each of these,
   but `cut` exits with 0 and says nothing.
   - With B's first 700,000 bytes written over A's, `cut --to 100` gives B's frames. A's sound blocks
     can't be cut at all: it says that the file is "cut short".
   - If both begin with 262,144 frames of silence, a stretch from the foreign part gives its frames.
   - After `cat A B`, a cut with no `--to` gives just A.
5. **Should Ctrl-C or SIGTERM remove the unfinished output?** It stays as a hidden file, such as
   `.day.raw.af63df4c8601f1a5.saving~`, until the same name is written again. A stopped `unpack` left
   123 MB, and a day's could be 13 GB, on a disk that's short of room. No page mentions it.
6. **Should a failed read keep the block that's filling, as a signal does?** A reset connection after
   5,000,000 bytes kept 3,145,728. A terminal line that hung up after 120,000 kept none. Both exited
   with 3.
7. **Should `cut` get past damage to the start?** With the first 512 bytes zeroed, no frame can be cut,
   though every block but the first is sound.
8. **Should `--remove` pass on the recording's date and mode, as gzip does?** Frames have no time in
   them, so the date may be the only record of when they were made. A recording with mode 600 became a
   packed file with 644 and today's date.
9. **Are an inverter's voltages ever recorded?** With a PWM carrier at 21 times the mains frequency, at
   100,000 frames a second, the carrier is followed. That took 7.7 bits a sample, against 3.1 with the
   voltages and currents swapped.

### What else I tried

- 9,000 generated recordings at 16, 24 and 32 bits, with cycles around both limits, clipping, offsets,
  phase jumps, spikes and outages. All came back exactly, and no block failed `pack`'s check.
- Sweeps, odd wiring, dips and meter test waveforms, looking at the cycles found and the bits taken.
- 12,000 cuts from 3,000 files with blocks damaged, lost, repeated, swapped or foreign, some holding
  packed files, against a model. They differed only where a foreign block came first (item 4).
- Flipped bits and cut ends in all three versions, odd positions and `--header` sizes, and `pack` piped
  into itself.
- 52 GB, nearly all silence, with more than 2^32 frames. It packed in 60 s, and cuts took under 0.1 s,
  even past 100 MB of damage.
- Live input from pipes, sockets and a terminal, with signals, kills, stalls of 130 s at either end,
  and closed or full outputs.
- `--remove` with links, odd names, rival runs and the order of its syncs, and on a recording that's
  appended to, shortened, renamed or mapped meanwhile.

I didn't try a network disk, another user's files or a real power cut.
