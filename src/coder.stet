// Codes a run of frames, with no reference to any other. The bits, lowest first, are:
//
//   2 bits   the bytes in a sample, less 2
//   1 bit    whether the channels are paired
//   1 bit    whether the phases are reversed
//   5 bits   how many low bits are zero in every sample, and are left out
//   3 bits   how many extra bits a point has
//
// Then come the cycles, until the frames are used up, and zeros to fill the last byte. Each has:
//
//   signed number   the change in length from the last cycle, in ticks. It starts at 0
//   six plans       one for each channel, as in plan.stet
import ./adjustment
import ./bits { Malformed, Reader, Writer, has }
import ./cycle { Cycle, Length }
import ./layout { Bits, Channel, Columns, Layout, UnusedBits, channel_count }
import ./levels
import ./model { ExtraBits, Model, Source }
import ./numbers
import ./plan { CycleHeader }
import ./rice { Level }
import ./rows
import ./search { Job, Search }
import ./tracker

// A run is far shorter than this, which keeps its ticks and its tally from overflowing.
const most_bytes = 1 << 32

// Points are kept this narrow if they can be, which leaves room for overshoots and slopes.
const widest_point = 29

data Format { layout: Layout, is_reversed: Bool, unused_bits: UnusedBits, extra_bits: ExtraBits }

fn Format.write(self, edit out: Writer) {
  out.put(u64(@layout.bits / 8 - 2), 2)
  out.put(u64(Int(@layout.order is :paired)), 1)
  out.put(u64(Int(@is_reversed)), 1)
  out.put(u64(@unused_bits), 5)
  out.put(u64(@extra_bits), 3)
}

fn read_format(edit input: Reader) -> Format {
  bits = Bits.of(8 * (input.unsigned(2) + 2)) else fail Malformed {}
  layout = Layout { bits, order: if input.unsigned(1) == 1 { :paired } else { :grouped } }
  is_reversed = input.unsigned(1) == 1
  unused_bits = input.unsigned(5)
  extra_bits = ExtraBits.of(input.unsigned(3)) else fail Malformed {}
  Format { layout, is_reversed, unused_bits, extra_bits }
}

simd fn format_for(layout: Layout, frames: [u8], is_reversed: Bool) -> Format {
  var used_in = [i32(0); rows.width], magnitudes_in = [i32(0); rows.width]
  layout.each_tile(frames, frames.size / layout.frame_size(), (_, tile) => {
    for slot in 0..channel_count {
      for k in 0..rows.width {
        used_in[k] |= tile[slot][k]
        magnitudes_in[k] |= tile[slot][k] ^ (tile[slot][k] >> 31)
      }
    }
  })

  var used = i32(0), magnitudes = i32(0)
  for k in 0..rows.width {
    (used, magnitudes) = (used | used_in[k], magnitudes | magnitudes_in[k])
  }

  unused_bits = if used == 0 { 0 } else { used.trailing_zeros() }
  width = (magnitudes >> unused_bits).bit_width() + 1
  extra_bits = (widest_point - width).clamp(0, model.most_extra_bits)
  Format { layout, is_reversed, unused_bits, extra_bits }
}

// All that carries over from one cycle to the next. It's the same at both ends.
type State {
  format: Format,
  model: Model,
  levels: [Level; channel_count] = [0; channel_count],
  last: Cycle? = none,
}

fn State.new(format: Format) -> State {
  State { format, model: Model.new(format.extra_bits, format.is_reversed) }
}

fn State.last_length(self) -> Int { @last?.length else 0 }

// Moves on to a cycle of this length, and returns it with how many of the frames it has.
fn State.advance(edit self, length: Length, frame_count: Size) -> (Cycle, Size) {
  cycle = if @last is some(last) { last.next(length) } else { Cycle { start: 0, length } }
  @last = cycle
  (cycle, min(cycle.sample_count(), frame_count - cycle.first_sample()))
}

fn State.frames_done(self) -> Size {
  if @last is some(last) { last.first_sample() + last.sample_count() } else { 0 }
}

// Space that's used again for each cycle. Nothing in it carries over.
type Scratch {
  columns: Columns = Columns.new(),
  errors: List<u32> = [],
  predicted: List<i32> = [],
  search: Search = Search.new(),
  places: rice.Places = rice.new_places(),
}

fn State.encode_cycle(
  edit self,
  length: Length,
  frames: [u8],
  edit scratch: Scratch,
  edit out: Writer,
) {
  layout = @format.layout
  numbers.write_signed(edit out, i32(length - @last_length()))
  (cycle, count) = @advance(length, frames.size / layout.frame_size())
  rest = frames[cycle.first_sample() * layout.frame_size()..]
  scratch.columns.split(layout, rest, count, @format.unused_bits)
  for channel in 0..channel_count {
    samples = scratch.columns.column(layout.slot(channel))
    _ = @encode_channel(edit out, channel, cycle, count, samples, edit scratch.search)
  }
}

// One channel's cycle, and how it was coded.
spec data Coded { header: CycleHeader, samples: List<i32> }

spec fn State.prediction(
  self,
  channel: Channel,
  cycle: Cycle,
  count: Size,
  header: CycleHeader,
) -> [i32] {
  header.adjustment.applied(@model.replayed(channel, header.source, cycle, count), count)
}

spec fn State.errors(self, channel: Channel, cycle: Cycle, count: Size, coded: Coded) -> rice.Sent {
  predicted = @prediction(channel, cycle, count, coded.header)
  errors = plan.errors_for(coded.samples, predicted, @model.extra_bits, coded.header.differences)
  rice.Sent { errors, levels: levels.levels_for(errors, @levels[channel]) }
}

spec fn State.code(self, channel: Channel, cycle: Cycle, count: Size, coded: Coded) -> [Int] {
  coded.header.code() + @errors(channel, cycle, count, coded).code(@levels[channel])
}

// Whether this is the one state that `before` leads to.
spec fn State.follows(
  self,
  before: State,
  channel: Channel,
  cycle: Cycle,
  count: Size,
  coded: Coded,
) -> Bool {
  predicted = before.prediction(channel, cycle, count, coded.header)
  level = rice.level_after(
    before.errors(channel, cycle, count, coded).levels,
    before.levels[channel],
    rice.groups_in(count),
  )
  @format == before.format
    and @last == before.last
    and @model
      == before.model.learned(channel, coded.header.source, cycle, coded.samples, predicted)
    and every other in 0..channel_count {
      @levels[other] == if other == channel { level } else { before.levels[other] }
    }
}

// There's room after the `count` samples.
inline fn State.encode_channel(
  edit self,
  edit out: Writer,
  channel: Channel,
  cycle: Cycle,
  count: Size,
  samples: [i32],
  edit search: Search,
) -> CycleHeader {
  require count <= samples.size

  claim (old self).model.has(channel, result.source)
  claim out.written()
    == (old out).written()
      + (old self).code(channel, cycle, count, Coded { header: result, samples: samples[..count] })
  claim @follows(old self, channel, cycle, count, Coded {
    header: result,
    samples: samples[..count],
  })

  job = Job { channel, cycle, samples, count, level: @levels[channel] }
  choice = search.code(@model, job, edit out, edit @levels[channel])
  @model.learn(
    channel,
    choice.header.source,
    cycle,
    count,
    samples,
    search.prediction(choice.candidate),
  )
  choice.header
}

// Leaves the cycle's samples in the scratch's columns, and returns how many frames they make.
fn State.decode_cycle(
  edit self,
  edit input: Reader,
  frame_count: Size,
  edit scratch: Scratch,
  edit tally: Tally,
) -> Size {
  proved require @frames_done() < frame_count <= most_bytes,
    tally.is_at_most(channel_count * @frames_done())

  claim never panics
  claim terminates
  claim @format == old @format
  claim if succeeds {
    0 < result <= cycle.longest
      and result + rows.width <= scratch.columns.stride
      and min(@frames_done(), frame_count) == old @frames_done() + result
      and @frames_done() <= frame_count + cycle.longest
      and tally.is_at_most(channel_count * @frames_done())
  }

  length = Length.of(@last_length() + numbers.read_signed(edit input)) else fail Malformed {}
  (next, count) = @advance(length, frame_count)
  scratch.columns.make_room(count)
  scratch.errors.grow_to(rows.room_for(count), 0)
  scratch.predicted.grow_to(rows.room_for(count), 0)
  for channel in 0..channel_count {
    invariant tally.is_at_most(channel_count * old @frames_done() + channel * count)

    source = @decode_channel(edit input, channel, next, count, edit scratch)
    tally.count(source, count)
  }

  count
}

spec fn State.finds(
  self,
  bytes: [u8],
  position: Int,
  channel: Channel,
  cycle: Cycle,
  count: Size,
  coded: Coded,
) -> Bool {
  coded.samples.size == count
    and @model.has(channel, coded.header.source)
    and has(bytes, position, @code(channel, cycle, count, coded))
}

spec fn Scratch.has_room(self, count: Int) -> Bool {
  count + 2 * rows.width <= min(@columns.stride, min(@errors.size, @predicted.size))
}

inline fn State.decode_channel(
  edit self,
  edit input: Reader,
  channel: Channel,
  cycle: Cycle,
  count: Size,
  edit scratch: Scratch,
) -> Source {
  proved require 0 < count <= cycle.sample_count(), scratch.has_room(count)

  claim never panics
  claim terminates
  claim @format == old @format and @last == old @last and scratch.has_room(count)

  // Whatever was coded here, it gets those samples, and learns what the packer did.
  claim every coded: Coded {
    if (old self).finds(input.bytes, old input.position, channel, cycle, count, coded) {
      succeeds
        and @follows(old self, channel, cycle, count, coded)
        and scratch.columns.column(@format.layout.slot(channel))[..count] == coded.samples
        and input.position
          == old input.position + (old self).code(channel, cycle, count, coded).size
    }
  }

  spec (before, bytes, start) = (self, input.bytes, input.position)
  prove every coded: Coded {
    if before.finds(bytes, start, channel, cycle, count, coded) {
      errors = before.errors(channel, cycle, count, coded)
      has(bytes, start, coded.header.code())
        and errors.is_at(bytes, start + coded.header.size(), count, before.levels[channel])
    }
  } by {
    errors = before.errors(channel, cycle, count, coded)
    levels.levels_fit(errors.errors, before.levels[channel])
  }

  header = plan.read_header(edit input, @model.shape_count(channel))
  rice.read(edit input, count, edit scratch.errors, edit @levels[channel], edit scratch.places)
  @model.replay(channel, header.source, cycle, count, edit scratch.predicted)
  header.adjustment.apply(edit scratch.predicted, count)
  prove every coded: Coded {
    if before.finds(bytes, start, channel, cycle, count, coded) {
      scratch.predicted[..count] == before.prediction(channel, cycle, count, coded.header)
        and scratch.errors[..count] == before.errors(channel, cycle, count, coded).errors
    }
  } by {
    adjustment.like_ones_apply_alike(
      header.adjustment,
      coded.header.adjustment,
      @model.replayed(channel, header.source, cycle, count),
      count,
    )
  }

  edit samples = scratch.columns.column(@format.layout.slot(channel))
  header.restore(scratch.predicted, count, @model.extra_bits, edit scratch.errors, edit samples)
  @model.learn(channel, header.source, cycle, count, samples, scratch.predicted)
  header.source
}

// Whether two ends that agree still do after any channel's cycle, whatever each has in its scratch
// space, and the unpacker has the exact samples. Nothing calls this: it's here for its claim, which
// shows that those of `encode_channel` and `decode_channel` fit together.
fn stay_in_step(
  state: State,
  channel: Channel,
  cycle: Cycle,
  count: Size,
  samples: [i32],
  take packing: Search,
  take unpacking: Scratch,
  before: [u8],
) -> Bool {
  require 0 < count <= min(cycle.sample_count(), samples.size)
  proved require unpacking.has_room(count)

  claim succeeds and result

  var packer = copy state, search = packing, out = Writer.new(copy before)
  spec first = out.written()
  _header = packer.encode_channel(edit out, channel, cycle, count, samples, edit search)
  bytes = out.finish()

  spec coded = Coded { header: _header, samples: samples[..count] }
  proof bits.has_both(bytes, 0, first, state.code(channel, cycle, count, coded))

  var unpacker = copy state
  var scratch = unpacking
  var input = Reader { bytes, position: 8 * before.size }
  _ = unpacker.decode_channel(edit input, channel, cycle, count, edit scratch)
  unpacker == packer
    and scratch.columns.column(state.format.layout.slot(channel))[..count] == samples[..count]
}

// How many samples were coded, and how many of the channels' cycles came from each kind of source.
pub data Tally { samples: Int = 0, previous: Int = 0, shape: Int = 0, neighbor: Int = 0 }

pub fn Tally.add(edit self, other: Tally) {
  @samples += other.samples
  @previous += other.previous
  @shape += other.shape
  @neighbor += other.neighbor
}

spec fn Tally.is_at_most(self, most: Int) -> Bool {
  0 <= @samples <= most
    and 0 <= @previous <= most
    and 0 <= @shape <= most
    and 0 <= @neighbor <= most
}

fn Tally.count(edit self, source: Source, samples: Size) {
  @samples += samples
  match source {
    :previous => @previous += 1
    :shape(_) => @shape += 1
    :neighbor(_) => @neighbor += 1
  }
}

// Returns `before`, followed by the frames' bits.
pub fn encode(layout: Layout, frames: [u8], take before: List<u8> = []) -> List<u8> {
  require frames.size % layout.frame_size() == 0

  track = tracker.track(layout, frames)
  var state = State.new(format_for(layout, frames, track.is_reversed)), out = Writer.new(before)
  state.format.write(edit out)
  var scratch = Scratch {}
  for length in track.lengths { state.encode_cycle(length, frames, edit scratch, edit out) }
  out.finish()
}

// Frames are passed on once there are this many bytes of them, while they're still in the cache.
const piece_size = 8_192

// Gives back the frames a piece at a time.
type Decoder {
  input: Reader,
  frame_count: Size,
  state: State,
  scratch: Scratch = Scratch {},
  tally: Tally = Tally {},
  frames: List<u8> = [],
  filled: Size = 0,
}

// `size` is how many bytes the frames had.
fn Decoder.new(coded: [u8], size: Size) -> Decoder {
  require size <= most_bytes

  claim never panics
  claim terminates
  claim if succeeds {
    result.is_valid() and result.bytes_done() == 0 and result.size() == size
  }

  var input = Reader { bytes: coded }
  format = read_format(edit input)
  frame_size = format.layout.frame_size()
  if size % frame_size != 0 { fail Malformed {} }
  Decoder { input, frame_count: size / frame_size, state: State.new(format) }
}

spec fn Decoder.size(self) -> Int { @frame_count * @state.format.layout.frame_size() }

spec fn Decoder.bytes_done(self) -> Int {
  min(@state.frames_done(), @frame_count) * @state.format.layout.frame_size()
}

spec fn Decoder.is_valid(self) -> Bool {
  @frame_count <= most_bytes
    and (if @state.last is some(last) { last.start < 1 << 50 } else { true })
    and @tally.is_at_most(channel_count * @state.frames_done())
    and @filled <= @frames.size
}

fn Decoder.is_done(self) -> Bool { @state.frames_done() >= @frame_count }

// Replaces the piece with the next one.
fn Decoder.advance(edit self) {
  proved require @is_valid(), not @is_done()

  claim never panics
  claim terminates
  claim if succeeds {
    @is_valid()
      and @size() == (old self).size()
      and @filled > 0
      and @bytes_done() == (old self).bytes_done() + @filled
  }

  format = @state.format
  frame_size = format.layout.frame_size()
  @filled = 0
  while @filled < piece_size and not @is_done() {
    invariant @is_valid()
      and @state.format == format
      and @bytes_done() == (old self).bytes_done() + @filled
    decreases piece_size - @filled

    count = @state.decode_cycle(edit @input, @frame_count, edit @scratch, edit @tally)
    @frames.grow_to(@filled + count * frame_size + layout.tile_reach, 0)
    @scratch.columns.join(format.layout, edit @frames[@filled..], count, format.unused_bits)
    @filled += count * frame_size
  }
}

fn Decoder.piece(self) -> [u8] { @frames[..@filled] }

// Fails if any bits are left over.
fn Decoder.finish(self) -> Tally {
  @input.finish()
  @tally
}

// Undoes `encode`, given how many bytes the frames had, and puts them in an empty list.
pub fn decode(coded: [u8], size: Size, edit frames: List<u8>) -> Tally {
  require size <= most_bytes, frames.is_empty()

  claim never panics
  claim terminates
  claim if succeeds { frames.size == size }

  var decoder = Decoder(coded, size)
  while not decoder.is_done() {
    invariant decoder.is_valid() and decoder.size() == size and frames.size == decoder.bytes_done()
    decreases size - frames.size

    decoder.advance()
    frames.extend(decoder.piece())
  }

  decoder.finish()
}

// Returns none if the bits are malformed.
pub fn decoded(coded: [u8], size: Size) -> List<u8>? {
  require size <= most_bytes

  var frames = List<u8>()
  _ = decode(coded, size, edit frames) catch _ { return none }
  frames
}

// Compares each piece as it comes, so it needs no room for the frames.
pub fn decodes_to(coded: [u8], frames: [u8]) -> Bool {
  require frames.size <= most_bytes

  claim if result { decoded(coded, frames.size) == frames }
  claim never panics
  claim terminates

  var decoder = Decoder(coded, frames.size) catch _ { return false }
  var done: Size = 0
  spec var pieces = 0
  while not decoder.is_done() {
    decreases frames.size - done
    invariant identical(decoder, decode.given(coded, frames.size, []).after(pieces).decoder)
    invariant decode.given(coded, frames.size, []).after(pieces).frames == frames[..done]

    decoder.advance() catch _ { return false }
    if not frames[done..].starts_with(decoder.piece()) { return false }
    done += decoder.piece().size
    spec pieces += 1
  }

  _ = decoder.finish() catch _ { return false }
  done == frames.size
}
