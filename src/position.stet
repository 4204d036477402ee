// The positions that `cut` is given. They may have any number of digits, and are worked out
// exactly.
import big { Nat }
import ./settings { Rate }

const billion = 1_000_000_000

pub type Position = frame(Nat) | time(nanoseconds: Nat)

Position is Shown {
  fn text(self) -> Text {
    match self {
      :frame(number) => number.decimal()
      :time(nanoseconds) => {
        digits = nanoseconds.decimal().pad_start(10, '0')
        "{digits[..digits.size - 9]}.{digits[digits.size - 9..]}s"
      }
    }
  }
}

pub Position is FromText {
  misfit = "must be a frame number, or a time such as 90s, 1.5s or 0:00:01.25"

  fn read(text: Str) -> Position? {
    if text.strip_suffix("s") is some(rest) {
      (seconds, fraction) = rest.cut('.')
      return time_of(try number(seconds), fraction)
    }

    if not text.has(':') { return :frame(try number(text)) }
    (whole, fraction) = text.cut('.')
    [hours, minutes, seconds] = whole.split(':').list() else return none
    time_of(try sixtieths(try sixtieths(try number(hours), minutes), seconds), fraction)
  }
}

fn number(digits: Str) -> Nat? { Nat.parse_decimal(digits, digits.size) }

fn scaled(whole: Nat, scale: Size, part: Size) -> Nat {
  whole.mul(Nat.from_u64(u64(scale))).add(Nat.from_u64(u64(part)))
}

// Joins hours to their minutes, or minutes to their seconds.
fn sixtieths(whole: Nat, digits: Str) -> Nat? {
  part = try digits.parse_digits(10)
  if digits.size == 2 and part < 60 { scaled(whole, 60, part) } else { none }
}

fn time_of(seconds: Nat, fraction: Str?) -> Position? {
  digits = fraction else "0"
  if not (1 <= digits.size <= 9) { return none }
  :time(scaled(seconds, billion, try digits.pad_end(9, '0').parse_digits(10)))
}

pub table Problem | message: LogLine {
  no_rate         | "the file has no rate, so give frame numbers, or pack it again with --rate"
  backward        | "--from is after --to"
}

fn Position.to_frame(self, rate: Rate?) -> Nat {
  match self {
    :frame(number) => number
    :time(nanoseconds) => first_frame_from(nanoseconds, rate else fail Problem.no_rate)
  }
}

fn first_frame_from(nanoseconds: Nat, rate: Rate) -> Nat {
  // That frame isn't before the time, and the one before it is. Frame n is at n / rate seconds.
  claim result.value() * 1_000_000_000 >= nanoseconds.value() * rate
  claim (result.value() - 1) * 1_000_000_000 < nanoseconds.value() * rate

  division = scaled(nanoseconds, rate, billion - 1).div_rem(Nat.from_u64(billion))
  (division else panic("a billion isn't 0")).quotient
}

// The frames from `from` up to but not including `to`, or else to the end of the recording.
pub type Stretch { pub readonly from: Nat, pub readonly to: Nat? }
  claim if @to is some(end) { @from.value() <= end.value() }

pub fn Stretch.new(from: Position?, to: Position?, rate: Rate?) -> Stretch {
  first = if from is some(position) { position.to_frame(rate) } else { Nat.zero() }
  end: Nat? = if to is some(position) { position.to_frame(rate) } else { none }
  if end is some(frame) and first.compare(frame) > 0 { fail Problem.backward }
  Stretch { from: first, to: end }
}
