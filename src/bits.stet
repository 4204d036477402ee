// Reads and writes fields of a few bits, from the lowest bit of each byte. Both move a whole word
// at a time, and leave their bytes in view so that rice.stet can move whole rows.

// The bits hold something that the packer never writes, or they end too soon.
pub data Malformed {}

// The widest field that can be moved at once.
pub const widest = 56
pub type Width = Int where 0 <= it <= widest

pub data Reader { bytes: [u8], position: Size = 0 }

pub inline fn Reader.remaining(self) -> Int { 8 * @bytes.size - @position }

// At least the next `widest` bits, with zeros for any that are past the end.
pub inline fn Reader.peek(self) -> u64 {
  at = @position / 8
  word = if at + 8 <= @bytes.size { @bytes.load_le64(at) } else { last_word(@bytes[at..]) }
  word >> (@position % 8)
}

fn last_word(bytes: [u8]) -> u64 {
  var word = u64(0)
  for byte in reverse bytes { word = (word << 8) | byte }
  word
}

pub inline fn Reader.skip(edit self, count: Size) {
  if count > @remaining() { fail Malformed {} }
  @position += count
}

pub inline fn Reader.unsigned(edit self, width: Width) -> Int {
  value = @peek() & ((u64(1) << width) - 1)
  @skip(width)
  Int(value)
}

// Fails unless all that's left is the zeros that fill the last byte.
pub fn Reader.finish(self) {
  if @remaining() >= 8 or @peek() != 0 { fail Malformed {} }
}

// The bits that don't yet fill a byte are in `word`, and also in `bytes` at `filled`.
pub type Writer { bytes: List<u8>, filled: Size = 0, word: u64 = 0, pending: Pending = 0 }
type Pending = Int where 0 <= it < 8

// The bits follow `before`.
pub fn Writer.new(take before: List<u8> = []) -> Writer {
  Writer { filled: before.size, bytes: before }
}

// How many bits have been written.
pub fn Writer.position(self) -> Size { 8 * @filled + @pending }

pub inline fn Writer.put(edit self, value: u64, width: Width) {
  @put_many(8, put => put(value, width))
}

// Lets `fill` write fields, of at most `most_bytes` in all, while the writer is kept in registers.
// A value has to fit its width.
pub inline fn Writer.put_many(edit self, most_bytes: Size, fill: fn(fn(u64, Width))) {
  if @bytes.size < @filled + most_bytes + 8 { @make_room(most_bytes + 8) }
  edit room = @bytes[..]
  var filled: Size = @filled, word = @word, pending: Pending = @pending
  fill((value, width) => {
    word |= value <<% pending
    room.store_le64(filled, word)
    total = pending + width
    (filled, word, pending) = (filled + (total >> 3), word >> (total & 56), total & 7)
  })

  (@filled, @word, @pending) = (filled, word, pending)
}

fn Writer.make_room(edit self, count: Size) {
  @bytes.grow_to(@filled + max(count, min(@filled, 16_384)), 0)
}

// Returns all that was written, with zeros to fill the last byte.
pub fn Writer.finish(take self) -> List<u8> {
  size = @position().ceil_div(8)
  var bytes = take @bytes
  bytes.truncate(size)
  bytes
}
