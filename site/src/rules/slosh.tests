const step = 0.01

// Lets the water swing from 3 m, and times it from one crossing of the mark to the next but one.
fn timed_period(depth: F64) -> F64 {
  var slosh = Slosh { shift: 3.0 }, crossings = List<F64>(), time = 0.0
  while crossings.size < 3 {
    was_ahead = slosh.shift > 0.0
    slosh.advance(step, depth, 0.0, 3.0)
    time += step
    if was_ahead != (slosh.shift > 0.0) { crossings.push(time) }
  }

  crossings[2] - crossings[0]
}

fn swing_after(seconds: Int, from: F64, is_pumping: fn(Slosh) -> Bool) -> F64 {
  var slosh = Slosh { shift: from }
  for _ in 0..seconds * 100 {
    slosh.advance(step, 7.0, if is_pumping(slosh) { 1.0 } else { 0.0 }, 3.0)
  }

  slosh.swing(7.0)
}

test "the water swings half as fast when it's a quarter as deep" {
  expect timed_period(9.0).is_near(4.105, 0.02)
  expect timed_period(2.25).is_near(8.21, 0.02)
}

test "the shown period is the real one, and grows as the water falls" {
  depth = F64(each(2..=10))
  expect timed_period(depth).is_near(period(depth), 0.02)
  expect period(depth - 0.1) > period(depth)
}

test "pumping when it's said to calm the water does, and pumping at other times stirs it" {
  expect swing_after(9, 3.0, _ => false).is_near(3.0, 0.05)
  expect swing_after(9, 3.0, slosh => slosh.is_calmed_by_pump()) < 1.5
  expect swing_after(9, 3.0, slosh => not slosh.is_calmed_by_pump()) > 4.0
}

test "calm water doesn't stay calm" { expect swing_after(30, 0.3, _ => false) > 1.5 }

test "however long it's stirred, the mooring lines hold" {
  var slosh = Slosh { shift: 3.0 }
  for _ in 0..10_000 {
    slosh.advance(step, 5.0, if slosh.is_calmed_by_pump() { 0.0 } else { 1.0 }, 3.0)
    expect slosh.shift.abs() <= longest_reach
  }
}
