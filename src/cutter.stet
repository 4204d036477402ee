// Cuts a stretch of frames out of a packed file, which may be damaged or unfinished elsewhere.
import big { Nat }
import io
import system
import ./archive { Damage }
import ./finder { Finder, Found, Packed }
import ./position { Position, Stretch }
import ./settings

// `beyond_end` has the number of frames in the recording.
pub type Refusal = old_file | beyond_end(Int)

Refusal is Shown {
  fn text(self) -> LogLine {
    match self {
      :old_file => "it's in an older version of the format. Unpack it, and pack it again"
      :beyond_end(count) =>
        "a position is beyond the end of the recording, which has {count} frames"
    }
  }
}

pub type Cause = damaged | cut_short | other_recording

// `frame` is the stretch's first lost frame, and `next` is the next that can be cut.
pub data Loss { frame: Nat, cause: Cause, next: Int? }

// The numbers have no commas, so that they can be given as positions.
Loss is Shown {
  fn text(self) -> LogLine {
    frame = system.unquoted_line(@frame.decimal())
    lost: LogLine = match @cause {
      :damaged => "frame {frame} is in a damaged or missing block"
      :cut_short => "it's cut short at frame {frame}"
      :other_recording => "frame {frame} is from another recording than the frame before it"
    }

    next = @next else return "{lost}, and there's none after it that can be cut"
    "{lost}, and the next frame that can be cut is {next}"
  }
}

// The blocks of a file that are from the same recording as `first`. `start` is where blocks begin.
type Recording { finder: Finder, start: Size, first: Found? }

fn Recording.open() -> Recording {
  header = archive.read_start((at, count) => Packed.read(at, count))
  start = header.bytes.size
  given = header.settings else {
    // One flipped bit can make a file look older than it is.
    rest = Packed.read(start, settings.size)
    if rest.size == settings.size and settings.parse(rest) is not none { fail Damage.bad_start }
    fail Refusal.old_file
  }

  finder = Finder { given }
  sound = finder.first_where(start, found => found.label.count > 0 and found.is_sound())

  // Without one, there are no frames to give, but the recording's length may still be known.
  first =
    sound else finder.first_where(start, found => found.label.count > 0 or found.header.is_last())
  Recording { finder, start, first }
}

// Looks from `near` on, and then through the whole file, since blocks may be out of order.
fn Recording.find(self, near: Size, accepts: fn(Found) -> Bool fails io.Error) -> Found? {
  own = (try @first).label.recording
  found = @finder.first_where(near, each => each.label.recording == own and accepts(each))
  if found is not none or near == @start { return found }
  @finder.first_where(@start, each => each.label.recording == own and accepts(each))
}

// Where to look for a frame, and for those after it.
fn Recording.near(self, frame: Int) -> Size {
  guess = @finder.approach(@first else return @start, frame)
  @find(guess, found => found.end() >= frame)?.position else guess
}

// Returns none unless the recording is complete.
fn Recording.frame_count(self) -> Int? {
  count = (try @find(@start, found => found.header.is_last())).end()

  // The last block may be that of a shorter recording, which began the same way.
  if @find(@start, found => found.end() > count) is none { count } else { none }
}

fn Recording.loss(self, lost: Nat) -> Loss {
  frame = index_of(lost)
  var next: Int? = none
  _ = @find(@start, found => {
    first = max(found.label.first, frame)
    if first < min(found.end(), next else found.end()) and found.is_sound() { next = first }
    false
  })

  cause: Cause = if next == frame {
    :other_recording
  } else if next is none and @frame_count() is none {
    :cut_short
  } else {
    :damaged
  }

  Loss { frame: lost, cause, next }
}

// No label reaches as far as the largest Int, so that stands for any frame that's further still.
fn index_of(frame: Nat) -> Int { frame.to_integer().to_int() else Int.max_value() }

// Whether a block's frames, or the end of the recording, come straight after the block `before`.
// Recordings that begin the same way are only told apart by this.
fn follows(found: Found, before: Found?) -> Bool {
  before is none or before?.header.link == found.label.previous
}

// Whether the block has this frame, or says that the recording ends there and that's far enough.
fn continues(found: Found, frame: Int, to: Int?) -> Bool {
  if found.header.is_last() { return to is none and found.label.first == frame }
  found.label.first <= frame < found.end()
}

// Writes a block's frames from `from` up to `until`.
fn write_part<E>(
  found: Found,
  contents: [u8],
  from: Int,
  until: Int,
  frame_size: Size,
  write: fn([u8]) fails E,
) {
  first = found.label.first
  write(contents[(from - first) * frame_size..(until - first) * frame_size])
}

// Writes from `from` on, in order. Returns the first frame that's lost, if there is one.
fn Recording.write_frames<E>(
  self,
  from: Int,
  to: Int?,
  near: Size,
  write: fn([u8]) fails E,
) -> Int? {
  require from <= (to else from)

  // Each part is within the stretch, and within a block of the recording.
  claim before write_part(found, _, start, until, _, _) {
    found.label.first <= start < until <= found.label.first + found.label.count
      and until <= (to else until)
      and found.label.recording == @first?.label.recording
  }

  // Its bytes are that block's, which has just been found sound.
  claim before write_part(found, contents, _, _, _, _) {
    last Found.contents(unpacked) returned sound and unpacked == found and sound == contents
  }

  // It starts where the part before it ended, in the block that was packed after that one's.
  claim before write_part(found, _, start, _, _, _) {
    if write_part.calls.size == 0 {
      start == from
    } else {
      last write_part(earlier, _, _, until, _, _) returned _
        and start == until
        and found.label.previous == earlier.header.link
    }
  }

  // The parts reach the stretch's end, or else the frame that's said to be lost.
  claim if succeeds and (result else to) is some(end) {
    if write_part.calls.size == 0 {
      end == from
    } else {
      last write_part(_, _, _, until, _, _) returned _ and end == until
    }
  }

  var frame = from, before: Found? = none
  while to != frame {
    invariant frame <= (to else frame)
    invariant if write_part.calls.size == 0 {
      frame == from
    } else {
      last write_part(earlier, _, _, until, _, _) returned _
        and frame == until
        and before == earlier
    }

    var contents: List<u8>? = none
    found = @find(before?.next_position() else near, each => {
      contents = if follows(each, before) and continues(each, frame, to) {
        each.contents()
      } else {
        none
      }

      contents is not none
    }) else return frame

    if found.header.is_last() { break }
    frames = contents else panic("the block was accepted for its contents")
    until = min(found.end(), to else found.end())
    write_part(found, frames, frame, until, @finder.given.layout.frame_size(), write)
    (frame, before) = (until, found)
  }

  none
}

// If frames are lost, those before them are written first.
pub fn cut<E>(from: Position?, to: Position?, write: fn([u8]) fails E) {
  recording = Recording.open()
  stretch = Stretch(from, to, recording.finder.given.rate)
  (first, end) = (index_of(stretch.from), stretch.to.map(frame => index_of(frame)))
  near = recording.near(first)
  is_reached = recording.find(near, found => found.end() >= (end else first)) is not none
  if not is_reached and recording.frame_count() is some(count) { fail Refusal.beyond_end(count) }

  // Even an empty stretch has to be within what was written.
  if end == first and first > 0 {
    witness = recording.find(near, found => found.end() >= first and found.is_sound())
    if witness is none { fail recording.loss(stretch.from) }
  }

  if recording.write_frames(first, end, near, write) is some(lost) {
    fail recording.loss(if lost == first { stretch.from } else { Nat.from_u64(u64(lost)) })
  }
}
