# Mains Waveform Packer

`mwp` makes recordings of three-phase voltage and current smaller without losing a bit. It's for a
lab that records the mains for days at a time. It follows the cycle length to a fraction of a sample,
and predicts each cycle of each channel from the previous cycle, a library of eight shapes or a
neighboring phase, whichever takes the fewest bits.

A recording is packed in blocks, and `pack` checks that each one unpacks to exactly what went in.
Much of the coding is proved, while whole files, signals and disk faults are only tested.
[How sure it is](#how-sure-it-is) says which is which.

## Packing and unpacking

Run these from the project's top folder. They build the program, make up a minute's recording, pack
it and get it back.

    stet build -o tmp/mwp
    export PATH="$PWD/tmp:$PATH"
    cd tmp

    mwp demo lab.raw
    mwp pack --rate 12800 lab.raw lab.mwp
    mwp check lab.mwp
    mwp unpack lab.mwp restored.raw
    cmp lab.raw restored.raw

`check` tests a packed file and says how it was coded. The other commands print nothing when they
succeed.

A recording is frames of six signed little-endian samples. You don't give the mains frequency.
These options of `pack` describe the frames. The file keeps them, and `check` prints them. A wrong
one never spoils the recording, but it costs space, and `cut` counts frames and time by them.

| Option | Meaning |
|-|-|
| `--bits N` | A sample has 16 (the default), 24 or 32 bits. |
| `--order paired` | The channels are Va Ia Vb Ib Vc Ic, and not Va Vb Vc Ia Ib Ic. |
| `--header BYTES` | That many bytes come before the first frame, as in a WAV file. They're kept too. |
| `--rate N` | There are N frames a second, from 1 to 100,000,000. Only `cut` needs it, for times. |

A file named `-` is standard input or output. An existing file is only replaced with `--force`. The
exit code is 1 for a damaged packed file, 2 for a wrong command line or a refusal to replace a file,
and 3 if a file can't be read or written.

A named output only appears once it's complete. At Ctrl-C, SIGTERM or SIGHUP, a command removes its
unfinished output, leaves any old file as it was, and ends by that signal. Live recordings are the
exception to both, as described below.

## Cutting a stretch

    mwp cut --from 6.5s --to 8s lab.mwp dip.raw

That writes the frames from `--from` up to but not including `--to`, without the header bytes or a
final partial frame. They default to the start and the end. A position is a frame number, counted
from 0, or a time since frame 0: `90s`, `1.5s`, `26:03:10` or `0:00:01.25`. A time means the first
frame at or after it.

The packed file has to be a named regular file. The exit code is 2, and nothing is written, if it
isn't, or for a malformed position, a start after the end, a time in a file with no rate, or a
position beyond the end of a complete recording.

`cut` vouches only for its stretch. Damage to other blocks doesn't stop it, unless it's in the
file's first 22 bytes. If the stretch has a damaged or missing block, the exit code is 1, and
standard output gets the frames before it. The message says where to cut to rescue either side:

    mwp: can't cut the input: frame 262144 is in a damaged or missing block, and the next frame
    that can be cut is 524288

## Live recordings

An input is live unless it's a regular file, whether named or redirected. Here the demo stands in
for a recorder.

    mwp demo - | mwp pack --rate 12800 - day.mwp

A name that's free is taken at the start, and the file grows block by block. It stays whatever stops
the run: after a kill or a full disk, it holds every block that was written. At Ctrl-C, SIGTERM or
SIGHUP, or if the input fails, `pack` also writes the block that's still filling, to that file or to
standard output. It says how many bytes of the recording it kept. Then it ends by that signal, or
gives the failure and exits with 3.

Only the end of the input makes the file complete. Any other is refused as cut short, with exit code
1, but `mwp unpack day.mwp - > day.raw` writes its whole blocks first.

A live recording can be cut as far as its whole blocks go, even while it grows. A stretch that goes
further, or has no `--to`, is cut short, with exit code 1.

**A live recording is safer under a new name.** With `--force`, an existing file is replaced only by
a complete one, so a run that fails or is stopped leaves the old file. If it fails, none of the new
recording is kept. After a signal or a kill, most of it can be [rescued](#stopped-runs).

## Removing the recording

    mwp pack --remove --rate 12800 restored.raw kept.mwp

That packs the same bytes as without `--remove`, waits until they're on the disk, and then removes
the recording. Only `pack` has the option, and `--force` still only lets the packed file be replaced.
If the recording is a link, just the link goes, as with `rm`.

| Exit code | Meaning |
|-|-|
| 0 | All of the recording is packed, and its name is gone. |
| 2 | It's refused, and nothing is written. Besides the usual reasons, either file is `-`, a pipe or a device, or the recording is open for writing. |
| 3 | A file can't be read, written or removed, or the recording changed or was opened for writing during the run. |

Whenever the recording stays, standard error says why.

`--remove` doesn't pass on the recording's date or mode, so note the date first if you need it.

**In a script, `--remove --force` can replace an only copy with a later, shorter recording** of the
same name, and still exit with 0.

## Size and speed

The 16-bit demo packs to 3.2 bits a sample, of which its noise needs 2.8. That's under half of what
xz leaves.

These times are for an hour of the demo, from file to file, on four cores with AVX-512. With only
AVX2, packing takes about twice as long. A longer recording needs no more memory, but each further
core needs room for another block.

| Samples | Recording | `pack` | `unpack` |
|-|-|-|-|
| 16 bits | 553 MB | 1.1 s, in 26 MB | 0.2 s, in 27 MB |
| 24 bits | 829 MB | 1.4 s, in 41 MB | 0.3 s, in 47 MB |

Cutting two seconds from a day at 12,800 frames a second reads under 3 MB of its 2.7 GB, and takes
about 0.01 s. A cut always reads the first block of frames as well as its own, so below about 1,000
frames a second, it can read more than 1% of a day. For a silent day, that's below about 2,500.

## How sure it is

A packed file is a row of blocks, each with up to 262,144 frames. The proofs are about the parts
below. How a command joins them up, from its options to its messages and exit code, is only tested.

**These are proved of a block.**
- Every block that `pack` makes unpacks to exactly what went in. That rests on a check on every run:
  `pack` decodes each block and compares it with the input. If they ever differ, it warns and stores
  the block as it was.
- No bytes can make unpacking a block panic or hang, even if their checksums are good. What comes out
  always matches the block's checksum of the original.
- Packing adds at most 25 bytes to a block, besides the 36-byte label that says where it belongs. A
  block that claims to hold more than 6 MiB is refused.

**These are proved of one channel's cycle.**
- If the packer and the unpacker agree before the cycle, the unpacker gets its exact samples, and they
  agree after it, down to every point of every library shape. A library never holds more than eight
  shapes.
- The cycle is predicted from whichever source takes the fewest bits: the previous cycle, either
  neighboring phase or any shape in the library. Each source is compared in two forms: as it is, and
  with the corrections that the packer proposes for it, such as a change of gain. Other corrections
  might take fewer bits still.
- Prediction errors, or the differences between them, are written in groups of 32. Within a group, a
  smaller one never takes more bits than a larger one.
- Interpolation gives the same integers on every machine. Its sums never overflow, and only a result
  beyond 32 bits is wrapped, as the format says.

**This is proved of a live recording under a new name.**
- Once its file is open, `pack` only adds to it and syncs it, and never removes or replaces a file.
  This doesn't cover a recording that's to replace an existing file with `--force`.

**These are proved of `--remove`.**
- Without it, no run removes a file, apart from its own unfinished output. With it, a run only
  succeeds if the removal did.
- It only removes a name that it opened, and only after it has saved a file and then passed its checks
  for a recorder and for a change. That the saved file has the right name and holds the whole
  recording is only tested, and it isn't read back from the disk first. What the checks notice is only
  tested too.

**These are proved of a cut.**
- A time becomes the first frame at or after it. Reading the time from its text is only tested.
- The file's options and each block's label read back as they were written.
- If the labels are true, the frames that it writes start at `--from`, have no gap or overlap, and
  stop at `--to`, or else at the frame that it finds is lost. They come from blocks that it has just
  checked, which are all from one recording and were packed one after another.

**These are only tested.**
- Whole files come back exactly, through dips, spikes, outages and arbitrary bytes. Blocks stay in
  order, however the threads take turns. Damaged, shortened, reordered or mixed files are refused
  without a crash.
- The input is never written to, and only `--force` replaces a file. A kill or a power cut leaves the
  old output or the new one, unless it's a live recording under a new name. Ctrl-C, SIGTERM and SIGHUP
  end a run promptly, and leave no unfinished file.
- Packing never panics or hangs. Whole blocks pass `pack`'s check, and so are packed and not just
  stored, and both ends hold the same libraries all through a block.
- The cycle length is followed, even if a quarter of the cycles are disturbed. The proposed
  corrections and code sizes are good ones, and a source's corrections don't depend on the other
  sources.
- The decoder agrees with a plain, slow one, on sound bits and on damaged ones, and opens a file from
  the first release.
- Unpacking is much faster than recording, and memory stays flat for packing, unpacking and cutting.
- A live recording gets a new name to itself, and its finished blocks are written when the input
  stalls. A signal or a failed read keeps every byte that was read, and leaves the file incomplete.
  Packets are kept whole.
- `--remove` packs the same bytes, and refuses pipes and devices. A recording stays if it's open for
  writing, or grows, shrinks or is rewritten or replaced meanwhile. Nothing is saved if it has grown
  or is open for writing once it has been read. A kill, a power cut, a disk fault or a second run
  writing to the same free name leaves the recording or its whole packed file. **With `--force`,
  another run can still replace a packed file that's the only copy.**
- In a cut, labels are true, and damaged or foreign blocks are noticed. The right bytes are taken from
  a block, every sound block is found, and a cut with no `--to` goes to the end. It names the right
  frame as the next that can be cut, and reads little of the file. Every stretch of generated, damaged
  files is compared with a plain model's.

All of the test recordings are synthetic.

## Rare cases

### Damaged and old files

**`mwp unpack x - | mwp pack --force - x` replaces a damaged file with just its beginning.** Always
repack under a new name.

A sector that can't be read can stop a cut, even if it's outside the stretch, so copy the file off a
failing disk first.

A file that's made from parts of different packed files is refused as damaged, unless it gives
exactly one of their recordings. What `mwp unpack FILE -` writes before that is the beginning of one
recording. This guards against mishaps, and not forgery.

A stretch never joins two recordings. A block counts as damaged if it's from another recording than
the file's first sound block of frames. **If two recordings are the same through their first block
of frames, a stretch that's wholly from the other may pass.** That can happen if both have the same
options and header, and begin with 262,144 frames of silence.

A file's fourth byte is its version of the format, which is now 3. Files in versions 1 and 2 still
unpack, but `cut` refuses them with exit code 2, and **version 1 isn't protected against mixed
parts.** To bring one up to date, unpack it and pack it again under a new name.

### Stopped runs

**A kill, a second Ctrl-C or a power cut can leave a hidden file** beside the output, such as
`.day.raw.af63df4c8601f1a5.saving~`. It stays until you remove it, or that output is written again.

If a signal or a kill stops a live recording that was to replace a file, the new recording is in
such a file, beside the old one (or beside its target, for a link). It lacks the latest blocks, which
hadn't been written yet. **Rescue it before you write that name again,** with
`mwp unpack .day.mwp.*.saving~ - > day.raw`.

### Recorders that haven't finished

If a recording has grown or is open for writing once `--remove` has read it, the packed file is left
as it was, so the same command can be run again later. After any other change, or one that comes
while the packed file is being saved, both files stay. **The packed file may then differ from the
recording.**

**Only Linux can tell that an idle recorder has the file open, and only if the file is on a local
disk and is yours, or you're root.** Otherwise, a recorder is only noticed if it writes during the
run. Nor is one noticed that opens the file or takes its name in the instant before the removal, or
that closes it between writes and is silent for the whole run.

### Two runs with one output

A name isn't kept for an output that only appears once it's complete. **If two such runs end together
on one name, both can exit with 0, even without `--force`, and only one's output is kept.** One that's
just ending can likewise replace a live recording that's just starting.

`--remove` is the exception. If it and another run are both writing to a name that was free, one of
them fails, and its recording stays.

### Sockets

Standard input may be a socket. If that keeps packets apart, as UDP does, they may have any mix of
sizes up to 65,536 bytes, and an empty one ends the input. **A larger packet loses its end, and
nothing says so.**

### Cycles that are hard to follow

If three quarters of the voltage cycles in a block of 262,144 frames are clean, they're followed, and
failing that, likewise the currents'. With fewer, the cycle may be lost for that whole block, which
is still exact but larger. That can also happen if cycles of under 40 samples are disturbed every few
cycles.

An inverter's carrier may be taken for the cycle, which only costs space.

## The source

`src/main.stet` has the command line, and is the only module that touches files. Its parts in
`src/command/` are `input`, `output`, `signals`, `live`, `remove` and `cut`, each with its tests
beside it.

The format is described at the top of each module that writes part of it. From the outside in, those
are `archive`, `settings`, `label`, `block`, `coder`, `plan` and `rice`. Predictions come from
`model`, which uses `shape`, `library` and `adjustment`. Only the packer runs `tone` and `tracker`,
which find the cycles, and `search`, which tries every source with the help of `fit` and `levels`.
The hot loops work on `rows` of 16 numbers, and `crew` gives blocks to other threads.
`src/plain.tests` has the plain decoder, which is the easiest way to read the format. `cutter` cuts,
with the help of `position` and of `finder`, which finds blocks by their labels.

`stet doc FILE --code` prints a module without its proofs, and the longer lemmas are in
`src/proofs/`. The main claims are on `block.pack`, `block.unpack`, `coder.stay_in_step`,
`Search.code`, `Recording.write_frames` and `rice.smaller_errors_are_no_longer`.

`stet prove --thorough` checks the proofs, and `stet test --thorough --scripts` runs the tests.
Those leave out `slow/long.sh`, which is a run of many hours' data, `slow/day.sh`, which cuts from a
whole day, and `slow/time.sh`, which takes the times above.
