// A made-up recording, for trying the packer without a recorder. The frequency wanders, three loads
// switch on and off, and every 20 seconds there are spikes, a dip and an outage.
import math { tau }
import random
import ./layout { Layout, channel_count, phase_count }

// In frames per second.
pub type Rate = Int where 1 <= it <= 10_000_000

pub data Demo { layout: Layout = Layout {}, rate: Rate = 12_800, hertz: F64 = 50.0 }

// How many cycles have passed by this time. The frequency strays by up to a thousandth.
pub fn Demo.cycles_at(self, time: F64) -> F64 {
  @hertz * (time + 0.004 * (time / 5.0).sin() + 0.000_1 * (2.0 * time).sin())
}

// Makes `count` frames. The same arguments always give the same frames.
pub fn Demo.frames(self, first: Size, count: Size) -> List<u8> {
  var rng = random.new(first), frames = List.filled(count * @layout.frame_size(), u8(0))
  full_scale = F64((1 << (@layout.bits - 1)) - 1)

  // A wider converter has less noise, but not by all of its extra bits.
  noise = full_scale / if @layout.bits == 16 { 20_000.0 } else { 200_000.0 }

  for frame in 0..count {
    time = F64(first + frame) / F64(@rate)
    for channel, value in signals(time, @cycles_at(time)) {
      sample = (value * full_scale + noise * rng.normal()).clamp(-full_scale, full_scale).round()
      whole = sample.to_int() else panic("a sample is within full scale")
      @layout.store(edit frames, channel, frame, [i32(whole)])
    }
  }

  frames
}

// Each channel's value, as a share of full scale.
fn signals(time: F64, cycles: F64) -> [F64; channel_count] {
  var values = [0.0; channel_count]
  moment = time - 20.0 * (time / 20.0).floor()
  if 15.0 <= moment < 16.2 { return values }

  for phase in 0..phase_count {
    angle = tau * (cycles - cycles.floor() - F64(phase) / 3.0)
    wave = angle.sin()
    supply = if phase < 2 and 7.0 <= moment < 7.25 { 0.4 } else { 1.0 }
    values[phase] = supply * (0.8 * wave + 0.02 * (5.0 * angle).sin() + 0.01 * (7.0 * angle).sin())

    motor = 0.15 * (angle - 0.6).sin()
    heater = if is_on(time, 0.26 + 0.08 * F64(phase)) { 0.25 * wave } else { 0.0 }
    rectifier = if is_on(time, 0.9) { 0.3 * wave.powi(15) } else { 0.0 }
    values[phase_count + phase] = supply * (motor + heater + rectifier)
  }

  // A spike clips the converter.
  if 3.0 <= moment < 3.000_1 or 11.0 <= moment < 11.000_2 { values[0] = 2.0 }
  values
}

fn is_on(time: F64, period: F64) -> Bool { time / period - (time / period).floor() < 0.5 }
