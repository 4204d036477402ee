# Notes

## Open questions about the spec
- **What does a recording look like?** The spec doesn't say. It's taken to be frames of six signed
  little-endian samples, of 16, 24 or 32 bits: three voltages and three currents.

## Rules that must always hold
1. I get back every sample that I packed, exactly, through dips, spikes and complete outages.
2. Each cycle is coded from whichever of the previous cycle, a library shape or a neighboring phase
   takes the fewest bits.
3. Packing and unpacking keep the same library: they replace the same shape at the same cycle.
4. A smaller error never gets a longer code than a larger one beside it.
5. A damaged or incomplete packed file is refused. It never passes for a good recording.
6. A run that fails never costs me a file that I already had.
7. Unpacking is much faster than recording, and days of data need no more memory than minutes do.
