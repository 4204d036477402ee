# Notes

## Open questions about the spec
- Should a live recording that was to replace a file be kept somewhere if its input fails? The old
  file has to stay, and the ticket names no other place. So none of it is kept, and the message says
  "kept 0 bytes".
- Should an empty packet end a live input? It reads just as the end does, and UDP has no other. So it
  does, with exit code 0, and any later packets aren't read.

## Rules that must always hold
1. I get back every sample that I packed, exactly, through dips, spikes and complete outages.
2. Each cycle is coded from whichever of the previous cycle, a library shape or a neighboring phase
   takes the fewest bits.
3. Packing and unpacking keep the same library: they replace the same shape at the same cycle.
4. A smaller error never gets a longer code than a larger one beside it.
5. A packed file that's damaged, incomplete or mixed is refused by `unpack` and `check`. It never
   passes for a good recording. `cut` vouches only for its stretch.
6. No run that's refused, fails or is stopped costs me a file that I already had. Stopping a live
   recording under a new name never costs me a block that was written.
7. Unpacking is much faster than recording, and days of data need no more memory than minutes do.
8. A cut that succeeds gives exactly the frames that I asked for, never shifted, padded or shortened,
   whatever has happened to the file. It never joins frames from two recordings.
9. When I cut, damage costs me only the blocks that it touches, unless it's in the file's first 64
   bytes.
10. With `--remove`, exit code 0 means that all of the recording is packed and on the disk, and that
    its name is gone. If it's left in place, the exit code isn't 0.
11. The packed bytes are the same with and without `--remove`, and no other run removes its input.
12. A live recording under a new name keeps every byte that arrived, whether its input ends or fails.
13. The format stays, and ordinary recordings pack as small and as fast as before.

## Other rules
- A recording is frames of six signed little-endian samples, of 16, 24 or 32 bits: three voltages and
  three currents. Floats, text or COMTRADE's numbered records come back exactly, but pack poorly.
- A voltage's neighbors are the other two voltages, and a current's are the other two currents. A
  neighbor is always shifted by a third of a cycle, so phases that are in step gain nothing from one.
- Each source is tried twice: as it is, and with one fitted adjustment.
- `unpack` stops at a damaged block.
- The program may not edit the output's folder, but only the files that are named.
- Cycles from 12 to just under 32,768 samples long are followed. Others are still exact, but pack
  less well.
- The voltages may be wired in any way, and one clean phase is enough. Voltages that rest at one level
  for a third of the time, as a stepped wave does, are only followed if the currents can't be.
- If neither the voltages nor the currents are three quarters clean, the voltages are followed unless
  the currents have twice as many clean cycles. Under 1% of a block is too few.
- Within a block, the frequency may sweep anywhere from 45 to 65 Hz. A jump such as 50 to 400 Hz, or
  dead voltages that pick up some other tone, is exact but packs poorly.
- A block has up to 262,144 frames, and starts with empty libraries.
- A library shape is the running mean of the cycles that it has matched. The one unused longest is
  replaced, but once two shapes have matched fewer than four cycles, the older of those goes first.
- If a block doesn't decode to what was packed, which would be a bug, it's stored as it was. `pack`
  says so on standard error and goes on, and its exit code is still 0.
- `check` gives the bits a sample of the blocks that were coded, and leaves out any that were stored.
- Each block can be unpacked without unpacking any other.
- Two files that begin with the same blocks can be joined there, since that gives one of them. A
  mixed file is said to be damaged at the first block that doesn't follow from those before it.
- A partial frame at the end of a recording is kept.
- A named output appears only once it's complete, unless it's a live recording under a free name.
  A link to a missing file is a free name.
- Every block of a live recording that has arrived is written once the input has kept the run
  waiting for 0.1 s. A kill or a failed write loses the block that's still filling.
- A live recording's name is synced at the start, and its blocks when the input ends or fails, or at
  a signal. So a power cut may lose the latest ones. If the name is a link, only the link's folder is
  synced, and not its target's.
- If the rest can't be written after a failed read, only the write's failure is given.
- At a signal, a live recording waits as long as its output needs, but a second Ctrl-C ends it at
  once. A named pipe or a device is treated as standard output is. If the rest can't be written, the
  exit code is 3.
- An input that ends or fails just as a signal comes counts as stopped, since Ctrl-C ends the
  recorder too.
- A signal that was ignored at the start, as under `nohup`, stays ignored.
- A live recording's file stays even if nothing could be read, as from a folder, or nothing could be
  written. So an empty file is refused as either not packed or cut short.
- If a live recording's file is removed, or replaced by a run with `--force`, its own run only finds
  out at the end, and exits with 3.
- When a damaged file is unpacked to standard output, every block before the damage is written, and
  the exit code is still 1.
- If the reader of standard output closes it, the run ends quietly with 141, as `cat` would.
- A file that's still growing is packed up to the size that it had at the start.
- The output can never be the same file as the input, even with `--force`, and even if either is a
  standard stream that's redirected to it.
- Without `--force`, the name of an output that only appears once it's complete is checked before
  the work and again after it. A file that appears after that, while the output is being synced to
  disk, is replaced, except under `--remove`.
- On one machine, the same recording and options give the same packed bytes. Another kind of machine
  may give others, since the packer's search uses floats. Unpacking uses only integers.
- `check` gives a file's options on its last line, as they'd be typed. Older files have no such line.
- A time with colons has hours, minutes and seconds, so `1:30` is malformed. So are `.5s`, `1.s` and
  any sign. A position may have any number of digits.
- Two positions are compared as frames, so two times in the wrong order that mean the same frame give
  an empty output.
- A PACKED that's missing is a file that can't be read, so `cut` exits with 3.
- A block that was packed with other options than the file's start gives is never sound, so it can't
  be the first sound block of frames. Nor can a block of a packed file that was itself packed.
- Blocks that are repeated or out of order don't stop a cut. Nor does damage to the header bytes or
  to a final partial frame.
- A recording counts as complete if its last block, which is empty, is sound. If that's damaged, a
  cut with no `--to`, or one that goes beyond the end, exits with 1 after the frames that there are.
- An empty stretch succeeds at frame 0, and anywhere up to the end of the furthest sound block.
- Where a stretch meets a recording that's the same through the first block of frames, `cut` can't
  tell which side is mine. It stops there, says so, and gives that frame as the next that can be cut.
- A file that's still growing is cut as it was when the cut began.
- `--remove` refuses a RECORDING that's a named pipe, a device or a name such as /dev/stdin. A folder
  is a file that can't be read or written, so that exits with 3.
- Under `--remove`, a change of the recording's mode, owner or links counts as a change, and so does
  its removal by someone else. A read-only recording is removed like any other.
- If another file takes the recording's name during `--remove`, that's a change like any other, even
  if the new one is larger or open for writing. So the packed file stays, as it may be the only copy.
- If PACKED was free when `--remove` began, a file that takes the name meanwhile is never replaced.
  The exit code is then 2, or 3 with `--force`.
- If the removal can't be synced, the exit code is 3, though the name may be gone.
- A signal ends any run but a live recording with no message. If it comes once the output is being
  given its name, the finished output stays, and under `--remove` the recording may too.
- What was written to standard output, a pipe or a device before a signal isn't taken back.
- Only `pack` makes live recordings. A signal removes `unpack`'s output, even if its input is a pipe.
