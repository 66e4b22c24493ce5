import random

// A minute of readings, two seconds apart, of a worker of about 100 MiB.
fn minute(extra: fn(Int) -> Int) -> List<Int> { List.filled_by(31, at => 100_000 + extra(at)) }

test "memory that's flat, shrinking or fidgeting is steady" {
  expect not is_climbing(minute(_ => 0))
  expect not is_climbing(minute(at => -500 * at))
  expect not is_climbing(minute(at => at % 7 * 20))
}

test "memory that grew and then stopped is steady" {
  expect not is_climbing(minute(at => 3000 * min(at, 12)))
}

test "a garbage collector's sawtooth is steady, wherever the census catches it" {
  (period, phase) = (each(2..=10), each(0..10))
  expect not is_climbing(minute(at => (at + phase) % period * 2000))
}

test "a slow leak, a staircase and a late jump are climbing" {
  expect is_climbing(minute(at => 16 * at))
  expect is_climbing(minute(at => at / 12 * 1024))
  expect is_climbing(minute(at => if at == 30 { 1024 } else { 0 }))
  expect is_climbing([1000, 1040, 1080, 1120, 1160])
}

test "a leak is seen under a sawtooth" {
  (period, phase) = (each(2..=10), each(0..10))
  expect is_climbing(minute(at => (at + phase) % period * 2000 + 500 * at))
}

test "one large request doesn't hide a leak that shows in all the other readings" {
  expect is_climbing(minute(at => 1024 * at + if at == 20 { 200_000 } else { 0 }))
}

test "requests of any size don't hide a leak" (requests: [u16; 10], offsets: [u8; 10]) {
  var readings = minute(at => 50 * at)
  for at, size in requests { readings[3 * at + offsets[at] % 3] += 1000 + 10 * Int(size) }
  expect is_climbing(readings)
}

type Tread = Int where 1 <= it <= 8

// Up to a third of the readings catch a request, and the others fidget within the tolerance.
test "requests don't hide a leak in steps, and memory that only rests between them is steady" (
  tread: Tread,
  step: u16,
  requests: [u16; 10],
  offsets: [u8; 10],
  fidgets: [u8; 31],
) {
  var resting = minute(at => Int(fidgets[at]) % 64)
  for at, size in requests { resting[3 * at + offsets[at] % 3] += 1000 + 10 * Int(size) }
  expect not is_climbing(resting)
  expect is_climbing(List.filled_by(31, at => resting[at] + at / tread * (1000 + Int(step))))
}

test "steps need more than half of the readings, counting the last" {
  busy = each(15, 16)
  readings = minute(at => at / 4 * 300 + if 1 <= at <= busy { 150_000 } else { 0 })
  expect has_stepping_floor(readings) == (busy == 15)
}

test "a new high is seen after a sawtooth" {
  expect is_climbing(minute(at => if at == 30 { 12_000 } else { at % 3 * 2000 }))
}

test "a large release of memory doesn't hide the leak that follows it" {
  expect is_climbing(minute(at => if at < 3 { 900_000 } else { 100 * at - at % 2 * 104 }))
}

test "a large release doesn't hide a leak that falls back a little at every other reading" {
  expect is_climbing(minute(at => if at < 3 { 900_000 } else { 200 * at - at % 2 * 250 }))
}

test "a step up is seen, though an early spike was higher and one late dip is as low" {
  expect is_climbing(minute(at => if at == 2 {
    9000
  } else if at < 12 or at == 22 {
    0
  } else {
    5000
  }))
}

test "the tolerance is 0.2%, or at least 64 KiB" {
  expect not is_climbing([1000, 1000, 1000, 1000, 1064])
  expect is_climbing([1000, 1000, 1000, 1000, 1065])
  expect not is_climbing([100_000, 100_000, 100_000, 100_000, 100_200])
  expect is_climbing([100_000, 100_000, 100_000, 100_000, 100_201])
}

test "memory has to have been at rest in one of its last five readings" {
  expect not is_climbing([1000, 1100, 1000, 1000, 1000, 5000, 5000, 5000, 5000])
  expect is_climbing([1000, 1100, 1000, 1000, 1000, 5000, 5000, 5000, 5000, 5000])
}

test "memory that leaks under its requests never counts as coming back to rest" (
  is_busy: [Bool; 31],
) {
  expect not returns_to_rest(
    minute(at => 500 * at + if at > 0 and is_busy[at] { 10_000 } else { 0 })
  )
}

// One false alarm withholds a whole family's forecast, so they have to be rare.
test "noise alone seldom passes for a leak, and a leak seldom for noise" {
  var rng = random.new(1), false_alarms = 0, misses = 0
  for _ in 0..1000 {
    noise = List.filled_by(31, _ => rng.below(5000))
    if is_climbing(minute(at => noise[at])) { false_alarms += 1 }
    if not is_climbing(minute(at => noise[at] + 350 * at)) { misses += 1 }
  }

  expect false_alarms <= 5
  expect misses <= 5
}
