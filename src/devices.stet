// The noisy world outside the machine. Only a recording has one.
part proofs/devices

import random
import ./program { Device, Line }

pub type Period = Int where 1 <= it < 1 << 32

const serial_alphabet = "abcdefghijklmnopqrstuvwxyz "

// Times are in cycles. The machine can't read them.
pub type Devices {
  rng: random.Rng,
  timer_period: Period,
  pub readonly now: Int = 0,
  next_due: [Int; 2] = [0, 0],            // by Line
  is_raised: [Bool; 2] = [false, false],  // by Line
  received_byte: u8 = 0,
}
  claim @now >= 0 and @next_due.all(due => 0 <= due - @now <= 4 * @timer_period)

pub fn Devices.new(seed: Int, timer_period: Period) -> Devices {
  var devices = Devices { rng: random.new(seed), timer_period }
  for line in Line.all { devices.schedule(line) }
  devices
}

// The timer is off by up to a quarter either way. Serial bytes come at random, half as often.
fn Devices.schedule(edit self, line: Line) {
  jitter = @timer_period / 4
  gap = match line {
    :timer => @timer_period - jitter + @rng.below(2 * jitter + 1)
    :serial => 1 + @rng.below(4 * @timer_period)
  }

  @next_due[Int(line)] = @now.checked_add(gap) else panic("2^63 cycles would take centuries")
}

// How long it is until a device next does something.
pub fn Devices.quiet_cycles(self) -> Size { min(@next_due[0], @next_due[1]) - @now }

// Time can't skip over what a device does, so a seed gives the same run however it's sliced.
pub fn Devices.pass_time(edit self, cycles: Size) {
  require cycles <= @quiet_cycles()
  claim @now == old @now + cycles
  claim every line: Line {
    @is_waiting(line) == (old self).is_waiting_after(line, cycles)
  }

  @now += cycles
  for line in Line.all {
    if @next_due[Int(line)] > @now { continue }
    @is_raised[Int(line)] = true
    if line == :serial {
      @received_byte = serial_alphabet[@rng.below(serial_alphabet.size)]
    }

    @schedule(line)
  }
}

// Lowers the line, and returns whether it was raised. However long it waited, that's one interrupt.
pub fn Devices.acknowledge(edit self, line: Line) -> Bool {
  claim result == (old self).is_waiting(line)
  claim every other: Line {
    @is_waiting(other) == (other != line and (old self).is_waiting(other))
  }

  replace(edit @is_raised[Int(line)], false)
}

pub fn Devices.read(edit self, device: Device) -> u32 {
  match device {
    :sensor => {
      // A slow triangle wave with noise on top, as from a 12-bit converter.
      wave = (@now / 64 % 2048 - 1024).abs()
      u32(1500 + wave + @rng.below(64))
    }
    :serial => replace(edit @received_byte, 0)
    :noise => u32.wrap(@rng.next())
  }
}
