import sim
import ./demo { Demo }
import ./layout { Layout }
import ./parts { FakeFile, noise, packed_parts }
import ./settings { Settings }

type Outcome = done | refused(Refusal) | lost(Loss) | unreadable(Damage)

fn at_frame(frame: Int) -> Position { :frame(Nat.from_u64(u64(frame))) }

fn lost(frame: Int, cause: Cause, next: Int?) -> Outcome {
  :lost(Loss { frame: Nat.from_u64(u64(frame)), cause, next })
}

// What was written, and how it ended.
fn cut_from(file: [u8], from: Int, to: Int?) -> (List<u8>, Outcome) {
  var out = List<u8>(), outcome: Outcome = :done
  with Packed = FakeFile { bytes: file } {
    cut(at_frame(from), to.map(frame => at_frame(frame)), bytes => out.extend(bytes)) catch e {
      outcome = match e {
        Refusal(refusal) => :refused(refusal)
        Loss(loss) => :lost(loss)
        Damage(damage) => :unreadable(damage)
        else => panic("the stretch is in order, and the file can be read")
      }
    }
  }

  (out, outcome)
}

test "any stretch of any recording is cut exactly" (
  bytes: List<u8>,
  layout: Layout,
  preamble: u8,
  seed: u8,
) {
  input = noise(seed, 2 * Int(seed)) + bytes
  file = packed_parts(input, 1 + seed % 5, Settings { layout, preamble }).join([])
  (frames, size) = (input[min(Int(preamble), input.size)..], layout.frame_size())
  count = frames.size / size
  from = Sim.below(count + 1)
  to = from + Sim.below(count - from + 1)
  expect cut_from(file, from, to) == (copy frames[from * size..to * size], :done)
  expect cut_from(file, from, none) == (copy frames[from * size..count * size], :done)
  expect cut_from(file, from, count + 1) == ([], :refused(:beyond_end(count)))
  expect cut_from(file, count + 1, none) == ([], :refused(:beyond_end(count)))
}

test "coded blocks are cut too" {
  mains = Demo { rate: 800 }.frames(0, 100)
  file = packed_parts(mains, 40).join([])
  expect file.size < mains.size
  expect cut_from(file, 39, 81) == (copy mains[39 * 12..81 * 12], :done)
}

test "a file that's cut short anywhere gives its whole blocks, and no more" {
  input = noise(1, 6 * 12)
  parts = packed_parts(input, 2)
  file = parts.join([])
  for size in parts[0].size..file.size {
    whole = 2 * [2, 3, 4].count(count => parts[..count].join([]).size <= size)
    short = lost(whole, :cut_short, none)
    expect cut_from(file[..size], 0, whole) == (copy input[..12 * whole], :done)
    expect cut_from(file[..size], whole, whole) == ([], :done)
    expect cut_from(file[..size], 0, whole + 1) == (copy input[..12 * whole], short)
    expect cut_from(file[..size], 0, none) == (copy input[..12 * whole], short)
    expect cut_from(file[..size], whole + 1, whole + 1) == ([], lost(whole + 1, :cut_short, none))
  }
}

test "a loss gives the first lost frame, and the next that can be cut" {
  input = noise(1, 8 * 12)
  var parts = packed_parts(input, 2)
  parts[2][70] ^= 1
  expect cut_from(parts.join([]), 1, 7) == (copy input[12..24], lost(2, :damaged, 4))
  expect cut_from(parts.join([]), 3, 4) == ([], lost(3, :damaged, 4))
  parts[4][5] ^= 1
  expect cut_from(parts.join([]), 4, none) == (copy input[48..72], lost(6, :damaged, none))
}

test "any change to the start is damage, even one that makes the file look older" {
  file = packed_parts(noise(1, 24), 2).join([])
  for bit in 0..8 * 22 {
    var damaged = copy file
    damaged[bit / 8] ^= u8(1) << (bit % 8)
    expect cut_from(damaged, 0, 1) is ([], :unreadable(_))
  }
}
