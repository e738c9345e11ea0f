// Passes time a cycle at a time, and returns the gaps between the line's interrupts.
fn gaps(line: Line, seed: Int, period: Period, count: Int) -> List<Int> {
  var devices = Devices.new(seed, period), found = List<Int>(), previous = 0
  while found.size < count {
    devices.pass_time(1)
    if not devices.acknowledge(line) { continue }
    found.push(devices.now - previous)
    previous = devices.now
  }

  found
}

fn Devices.wait_for(edit self, line: Line) {
  while not @acknowledge(line) { @pass_time(@quiet_cycles()) }
}

test "the timer is off by up to a quarter of its period" {
  (period, shortest, longest) = each((1, 1, 1), (3, 3, 3), (4, 3, 5), (41, 31, 51))
  found = gaps(:timer, 1, period, 1000)
  expect found.min() == shortest and found.max() == longest
}

test "serial bytes come at random, about half as often as the timer" {
  found = gaps(:serial, 1, 50, 2000)
  expect 95 <= found.sum() / found.size <= 105
  expect found.any(gap => gap < 10) and found.any(gap => gap > 150)
}

test "a serial byte is a letter or a space, and is read once" {
  var devices = Devices.new(1, 10), seen = Set<u32>()
  expect devices.read(:serial) == 0
  for _ in 0..1000 {
    devices.wait_for(:serial)
    seen.add(devices.read(:serial))
    expect devices.read(:serial) == 0
  }

  expect seen.keys().sorted() == " abcdefghijklmnopqrstuvwxyz".bytes.map(byte => u32(byte))
}

test "a serial byte that isn't read is replaced by the next" (seed: Int) {
  var eager = Devices.new(seed, 10), lazy = Devices.new(seed, 10), latest = u32(0)
  for _ in 0..5 {
    eager.wait_for(:serial)
    latest = eager.read(:serial)
    lazy.wait_for(:serial)
  }

  expect lazy.read(:serial) == latest and lazy.read(:serial) == 0
}

test "a line that's raised again while it waits is one interrupt, and leaves the other waiting" {
  var devices = Devices.new(1, 10)
  for _ in 0..200 { devices.pass_time(1) }
  for line in Line.all {
    expect devices.acknowledge(line) and not devices.acknowledge(line)
  }
}

test "the sensor is a noisy wave of 12 bits" {
  var devices = Devices.new(1, 64), readings = List<Int>()
  while devices.now < 300_000 {
    devices.pass_time(devices.quiet_cycles())
    readings.push(devices.read(:sensor))
  }

  expect readings.all(reading => reading < 4096)
  expect readings.any(reading => (reading - readings[0]).abs() > 900)
  expect every i in 1..readings.size { (readings[i] - readings[i - 1]).abs() < 100 }

  var at_one_moment = Set<u32>()
  for _ in 0..20 { at_one_moment.add(devices.read(:sensor)) }
  expect at_one_moment.size > 10
}

test "noise uses all 32 bits" {
  var devices = Devices.new(1, 10), ever_set = u32(0), always_set = ~u32(0)
  for _ in 0..100 {
    value = devices.read(:noise)
    ever_set |= value
    always_set &= value
  }

  expect ever_set == ~u32(0) and always_set == 0
}
