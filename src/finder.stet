// Finds blocks by their labels, in a packed file that may be damaged anywhere after its start.
import io
import tasks
import ./block { BlockHeader }
import ./label { Label, head_size }
import ./settings { Settings }

// The packed file, as it was when it was opened.
pub port Packed {
  size() -> Size

  // Only returns fewer bytes at the end of the file.
  read(at: Size, count: Size) -> List<u8> fails io.Error
}

// A search may take minutes, so each of its reads gives a signal the chance to cancel it.
fn read(at: Size, count: Size) -> List<u8> {
  if not tasks.yield_now() { fail io.Error { path: "the search", reason: :canceled } }
  Packed.read(at, count)
}

const largest_chunk = 65_536

// A block whose label and header are intact. Its body may not be.
pub data Found { position: Size, label: Label, header: BlockHeader }

// The frame after the block's own.
pub fn Found.end(self) -> Int { @label.first + @label.count }

// Where the next block is, if no bytes were lost or inserted.
pub fn Found.next_position(self) -> Size { @position + head_size + @header.body_size }

pub data Finder { given: Settings }

fn Finder.parse(self, position: Size, bytes: [u8]) -> Found? {
  if bytes.size < head_size { return none }
  header = try block.read_header(bytes[label.size..])
  its_label = try label.parse(bytes[..label.size], @given, bytes[label.size..head_size])
  if its_label.count > 0 and header.size != @given.layout.frame_size() * its_label.count {
    return none
  }

  Found { position, label: its_label, header }
}

// Returns the first block that starts from `from` on, and gives up once it has passed `until`. It
// reads little if there's one near.
fn Finder.scan(self, from: Size, until: Size) -> Found? {
  var start = from, count: Size = 1
  while start < until {
    // That's the whole head of any block that starts in the next `count` bytes.
    bytes = read(start, count + head_size - 1)
    var at: Size = 0
    while bytes[at..].find_bytes(block.marker) is some(skipped) {
      at += skipped
      if @parse(start + at, bytes[at..]) is some(found) { return found }
      at += 1
    }

    start += count
    count = min(count + count / 4 + head_size, largest_chunk)
  }

  none
}

// A body is only skipped if the block that was packed next comes straight after it. Otherwise it
// may have lost bytes, and other blocks may start within the size that its header gives.
fn Finder.after(self, found: Found) -> Found? {
  position = found.next_position()
  next = @parse(position, read(position, head_size))
  if next?.label.previous == found.header.link { return next }
  @scan(found.position + 1, Packed.size())
}

// Offers each block that starts from `from` on, in the file's order, until one is accepted.
pub fn Finder.first_where(self, from: Size, accepts: fn(Found) -> Bool fails io.Error) -> Found? {
  var next = @scan(from, Packed.size())
  while next is some(found) {
    if accepts(found) { return found }
    next = @after(found)
  }

  none
}

// Returns a position to look for a frame from: that of `first`, or of a later block of its
// recording. It's only a guess, since blocks may be out of order.
pub fn Finder.approach(self, first: Found, frame: Int) -> Size {
  var low = first, high = Packed.size()
  while low.next_position() < high and low.is_far_from(frame) {
    middle = (low.next_position() + high) / 2
    found = @scan(middle, high)
    if found is some(later)
        and later.label.recording == first.label.recording
        and later.label.first <= frame {
      low = later
    } else {
      high = middle
    }
  }

  low.position
}

// Halving the distance may read a whole block, where stepping over one only reads its head. But
// each step may cost a disk a seek.
fn Found.is_far_from(self, frame: Int) -> Bool {
  most_steps = min(@header.body_size / head_size, 512)
  @label.count > 0 and (frame - @label.first) / @label.count > most_steps
}

// Returns none unless the block is sound.
pub fn Found.contents(self) -> List<u8>? {
  bytes = read(@position + label.size, block.header_size + @header.body_size)
  if block.read_header(bytes) != @header { return none }

  // Two bodies can have the same CRC-32C, as they do if each ends with its own.
  if not @header.is_last() and block.link_after(@label.previous, bytes) != @header.link {
    return none
  }

  (try block.unpack(bytes)).contents
}

pub fn Found.is_sound(self) -> Bool { @contents() is not none }
