// Where a cycle lies among the samples. Times are in ticks, which are small fractions of a sample.

pub const tick_bits = 16
pub const ticks_per_sample = 1 << tick_bits

// These are in samples. A shorter cycle has too few to interpolate.
pub const shortest = 12
pub const longest = 1 << 15

// It stops a tick short of the longest, so that it fits the i32 that the file has for it.
pub type Length = Int where shortest * ticks_per_sample <= it < longest * ticks_per_sample

// A cycle has the samples from its start up to, but not including, the next cycle's start.
pub data Cycle { start: Size, length: Length }

pub fn Cycle.first_sample(self) -> Size { @start.ceil_div(ticks_per_sample) }

pub fn Cycle.sample_count(self) -> Size {
  claim shortest <= result <= longest

  (@start + @length).ceil_div(ticks_per_sample) - @first_sample()
}

// How many ticks into the cycle its first sample comes.
pub fn Cycle.lead(self) -> Int { @first_sample() * ticks_per_sample - @start }

pub fn Cycle.next(self, length: Length) -> Cycle {
  // No sample falls between two cycles, or in both.
  claim result.first_sample() == @first_sample() + @sample_count()

  Cycle { start: @start + @length, length }
}
