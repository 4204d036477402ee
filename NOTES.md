# Notes

## Open questions about the spec
There are none.

## Rules that must always hold
1. I get back every sample that I packed, exactly, through dips, spikes and complete outages.
2. Each cycle is coded from whichever of the previous cycle, a library shape or a neighboring phase
   takes the fewest bits.
3. Packing and unpacking keep the same library: they replace the same shape at the same cycle.
4. A smaller error never gets a longer code than a larger one beside it.
5. A packed file that's damaged, incomplete or mixed is refused by `unpack` and `check`. It never
   passes for a good recording.
6. No run that's refused, fails or is stopped costs me a file that I already had. A live recording
   under a new name keeps every byte that arrived, whether its input ends or fails, and stopping it
   never costs me a block that was written.
7. Unpacking is much faster than recording, and days of data need no more memory than minutes do.
8. A cut that succeeds gives exactly the frames that I asked for, never shifted, padded, shortened or
   joined from two recordings, whatever has happened to the file. Damage costs me only the blocks
   that it touches, unless it's in the file's first 22 bytes.
9. Only `pack --remove` removes its input, and it packs the same bytes as `pack`. Its exit code is 0
   only if all of the recording is packed and on the disk, and its name is gone.

## Other rules

### Packing
- Floats, text or COMTRADE's numbered records come back exactly, but pack poorly. A partial frame at
  the end of a recording is kept too.
- A voltage's neighbors are the other two voltages, and a current's are the other two currents. A
  neighbor is always shifted by a third of a cycle, so phases that are in step gain nothing from one.
- Cycles from 12 to just under 32,768 samples long are followed. Others are still exact, but pack
  less well.
- The voltages may be wired in any way, and one clean phase is enough. Voltages that rest at one level
  for a third of the time, as a stepped wave does, are only followed if the currents can't be.
- If neither the voltages nor the currents are three quarters clean, the voltages are followed unless
  the currents have twice as many clean cycles. Under 1% of a block is too few.
- Within a block, the frequency may sweep anywhere from 45 to 65 Hz. A jump such as 50 to 400 Hz, or
  dead voltages that pick up some other tone, is exact but packs poorly.
- Each block starts with empty libraries, and can be unpacked without any other.
- A library shape is the running mean of the cycles that it has matched. The one unused longest is
  replaced, but once two shapes have matched fewer than four cycles, the older of those goes first.
- If `pack` warns that a block was coded wrongly, which would be a bug, it goes on, and its exit code
  is still 0.
- On one machine, the same recording and options give the same packed bytes. Another kind of machine
  may give others, since the packer's search uses floats.

### Unpacking and checking
- `unpack` stops at a damaged block. Standard output gets every block before it, and the exit code
  is still 1.
- Two files that begin with the same blocks can be joined there, since that gives one of them. A
  mixed file is said to be damaged at the first block that doesn't follow from those before it.
- `check` gives the bits a sample of the blocks that were coded, and leaves out any that were stored.
- `check` gives a file's options on its last line, as they'd be typed. Older files have no such line.

### Files
- The program may not edit the output's folder, but only the files that are named.
- The output can never be the same file as the input, even with `--force`, and even if either is a
  standard stream that's redirected to it.
- A link to a missing file is a free name.
- Without `--force`, the name of an output that only appears once it's complete is checked before
  the work and again after it. A file that appears after that, while the output is being synced to
  disk, is replaced, except under `--remove`.
- A file that's still growing is packed or cut as it was when the run began.
- If the reader of standard output closes it, the run ends quietly with 141, as `cat` would.

### Signals
- A signal ends any run but a live recording with no message. If it comes once the output is being
  given its name, the finished output stays, and under `--remove` the recording may too.
- What was written to standard output, a pipe or a device before a signal isn't taken back.
- A signal that was ignored at the start, as under `nohup`, stays ignored.

### Live recordings
- Only `pack` makes live recordings. A signal removes `unpack`'s output, even if its input is a pipe.
- Every block of a live recording that has arrived is written once the input has kept the run
  waiting for 0.1 s. A kill or a failed write loses the block that's still filling.
- A live recording's name is synced at the start, and its blocks when the input ends or fails, or at
  a signal. So a power cut may lose the latest ones. If the name is a link, only the link's folder is
  synced, and not its target's.
- At a signal, a live recording waits as long as its output needs, but a second Ctrl-C ends it at
  once. A named pipe or a device is treated as standard output is.
- If the rest can't be written after a signal or a failed read, only the write's failure is given,
  and the exit code is 3.
- A run that was to replace a file, and whose input fails, says that it "kept 0 bytes".
- An empty packet reads just as the end of the input does. So the file is complete, the exit code is
  0, and any later packets aren't read.
- An input that ends or fails just as a signal comes counts as stopped, since Ctrl-C ends the
  recorder too.
- A live recording's file stays even if nothing could be read, as from a folder, or nothing could be
  written. So an empty file is refused as either not packed or cut short.
- If a live recording's file is removed, or replaced by a run with `--force`, its own run only finds
  out at the end, and exits with 3.

### Cutting
- A time with colons has hours, minutes and seconds, so `1:30` is malformed. So are `.5s`, `1.s` and
  any sign. A position may have any number of digits.
- Two positions are compared as frames, so two times in the wrong order that mean the same frame give
  an empty output.
- A packed file that's missing is a file that can't be read, so `cut` exits with 3.
- A block that was packed with other options than the file's start gives is never sound, so it can't
  be the first sound block of frames. Nor can a block of a packed file that was itself packed.
- Blocks that are repeated or out of order don't stop a cut. Nor does damage to the header bytes or
  to a final partial frame.
- A recording counts as complete if its last block, which is empty, is sound. If that's damaged, a
  cut with no `--to`, or one that goes beyond the end, exits with 1 after the frames that there are.
- An empty stretch succeeds at frame 0, and anywhere up to the end of the furthest sound block.
- Where a stretch meets a recording that's the same through the first block of frames, `cut` can't
  tell which side is mine. It stops there, says so, and gives that frame as the next that can be cut.

### `--remove`
- It refuses a recording such as /dev/stdin, even if that's redirected from a file. A folder is a file
  that can't be read or written, so that exits with 3.
- A change of the recording's mode, owner or links counts as a change, and so does its removal by
  someone else. A read-only recording is removed like any other.
- If another file takes the recording's name, that's a change like any other, even if the new one is
  larger or open for writing. So the packed file stays, as it may be the only copy.
- If the output's name was free when the run began, a file that takes it meanwhile is never replaced.
  The exit code is then 2, or 3 with `--force`.
- If the removal can't be synced, the exit code is 3, though the name may be gone.
