// Finds blocks by their labels, in a packed file that may be damaged anywhere after its start.
//
// `read_at` is given a position and a count, and only returns fewer bytes at the end of the file.
import ./block { Header }
import ./label { Label }
import ./settings { Settings }

const head_size = label.size + block.header_size
const largest_chunk = 65_536

// A block whose label and header are intact. Its body may not be.
pub data Found { position: Size, label: Label, header: Header }

// The frame after the block's own.
pub fn Found.end(self) -> Int { @label.first + @label.count }

// Where the next block is, if no bytes were lost or inserted.
pub fn Found.next_position(self) -> Size { @position + head_size + @header.body_size }

// `size` is that of the file.
pub data Finder { given: Settings, size: Size }

fn Finder.parse(self, position: Size, bytes: [u8]) -> Found? {
  if bytes.size < head_size { return none }
  header = try block.read_header(bytes[label.size..])
  its_label = try label.parse(bytes[..label.size], @given, bytes[label.size..head_size])
  if its_label.count > 0 and header.size != @given.layout.frame_size() * its_label.count {
    return none
  }

  Found { position, label: its_label, header }
}

// Returns the first block that starts from `from` on. It reads little if that's near.
fn Finder.scan<E>(self, from: Size, read_at: fn(Size, Size) -> List<u8> fails E) -> Found? {
  var start = from, count: Size = 1
  while start < @size {
    // That's the whole head of any block that starts in the next `count` bytes.
    bytes = read_at(start, count + head_size - 1)
    var at: Size = 0
    while bytes[at..].find_bytes(block.marker) is some(skipped) {
      at += skipped
      if @parse(start + at, bytes[at..]) is some(found) { return found }
      at += 1
    }

    start += count
    count = min(2 * count + head_size, largest_chunk)
  }

  none
}

// A body is only skipped if the block that was packed next comes straight after it. Otherwise it
// may have lost bytes, and other blocks may start within the size that its header gives.
fn Finder.after<E>(self, found: Found, read_at: fn(Size, Size) -> List<u8> fails E) -> Found? {
  position = found.next_position()
  next = @parse(position, read_at(position, head_size))
  if next?.label.previous == found.header.link { next } else { @scan(found.position + 1, read_at) }
}

// Offers each block that starts from `from` on, in the file's order, until one is accepted.
pub fn Finder.first_where<E>(
  self,
  from: Size,
  read_at: fn(Size, Size) -> List<u8> fails E,
  accepts: fn(Found) -> Bool fails E,
) -> Found? {
  var next = @scan(from, read_at)
  while next is some(found) and not accepts(found) { next = @after(found, read_at) }
  next
}

// Returns none unless the block is sound.
pub fn Found.contents<E>(self, read_at: fn(Size, Size) -> List<u8> fails E) -> List<u8>? {
  bytes = read_at(@position + label.size, block.header_size + @header.body_size)
  if block.read_header(bytes) != @header { return none }

  // Two bodies can have the same CRC-32C, as they do if each ends with its own.
  if not @header.is_last() and block.link_after(@label.previous, bytes) != @header.link {
    return none
  }

  (try block.unpack(bytes)).contents
}
