# Mains Waveform Packer

`mwp` packs recordings of three-phase voltage and current without losing a bit. It follows the cycle
length to a fraction of a sample, and predicts each cycle of each channel from the previous cycle, a
library of eight shapes or a neighboring phase, whichever takes the fewest bits.

    stet build -o tmp/mwp

    tmp/mwp demo tmp/lab.raw                  # make up a minute's recording
    tmp/mwp pack tmp/lab.raw tmp/lab.mwp
    tmp/mwp check tmp/lab.mwp                 # test it, and say how it was coded
    tmp/mwp unpack tmp/lab.mwp - | cmp - tmp/lab.raw

A recording is frames of six signed little-endian samples. You don't give the sample rate or the
mains frequency. These options of `pack` describe the frames, and a wrong one only costs space.

| Option | Meaning |
|-|-|
| `--bits N` | A sample has 16 (the default), 24 or 32 bits |
| `--order paired` | The channels are Va Ia Vb Ib Vc Ic, and not Va Vb Vc Ia Ib Ic |
| `--header BYTES` | That many bytes come before the first frame, as in a WAV file. They're kept too |

A file named `-` is standard input or output. An existing file is only replaced with `--force`. The
exit code is 1 for a damaged packed file, 2 for a wrong command line or a refusal to replace a file,
and 3 if a file can't be read or written.

The 16-bit demo packs to 3.3 bits a sample, of which its noise needs 2.8. That's under half of what
xz leaves.

These times are for an hour of the demo, from file to file, on four cores with AVX-512. With only
AVX2, packing takes about twice as long. A longer recording needs no more memory, but each further
core needs room for another block.

| Samples | Recording | `pack` | `unpack` |
|-|-|-|-|
| 16 bits | 553 MB | 1.0 s, in 24 MB | 0.2 s, in 27 MB |
| 24 bits | 829 MB | 1.1 s, in 37 MB | 0.3 s, in 41 MB |

## How sure it is

**Checked on every run.** `pack` decodes each block and compares it with the input before writing
it. `unpack` compares each block with the checksum of the original before writing it. It's proved
that neither can return a block that fails its check, but not that coding always passes it.

**Proved.**
- Within a group of 32 errors, a smaller one never counts as more bits than a larger one. That the
  count matches the bits written is only tested.
- A library never holds more than eight shapes.
- A block grows by at most 25 bytes, and a block's header that asks for more than 6 MiB is refused.

**Only tested.**
- The coding chosen for a cycle takes no more bits than the packer's coding from the previous cycle,
  from either neighbor or from any shape in the library.
- `unpack` gives back any block that passed `pack`'s check. They share the decoder, but `pack`
  compares the bytes where `unpack` compares the checksum.
- The decoder agrees with a plain, slow one, on sound bits and on damaged ones.
- Round trips through dips, spikes, outages and arbitrary bytes; that both ends hold the same
  libraries after every cycle; the tracking and interpolation; that blocks are split and joined in
  order, however the threads take turns; that damaged, shortened or reordered files are refused
  without a crash; that a kill or a power cut leaves the old output or the new one; and the speed.

All of the test recordings are synthetic.

## The source

The format is described at the top of each module that writes part of it. From the outside in, those
are `archive`, `block`, `coder`, `plan` and `rice`. Predictions come from `model`, which uses `shape`,
`library` and `adjustment`. Only the packer runs `tracker`, which finds the cycles, and `search`,
which tries every source with the help of `fit` and `levels`. The hot loops work on `rows` of 16
numbers, and `crew` gives blocks to other threads. `src/plain.tests` has the plain decoder, which is
the easiest way to read the format.

The ordinary tests leave out `slow/long.sh`, which is a run of many hours' data, and `slow/time.sh`,
which takes the times above.
