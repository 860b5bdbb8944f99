import ../rules/samples { after }

test "she's drawn moving evenly, though a frame isn't a whole number of steps" {
  // A step too many or too few would show as up to 30 mm along the dock, and 5 mm of water.
  seconds = 1.0 / F64(each(50, 75, 90, 144, 240))
  var docking = Docking(Ship(1)), drawn = List<(F64, F64)>()
  while docking.depth() > 6.0 {
    docking.advance(seconds, true)
    now = Depiction(docking)
    drawn.push((in_meters(now.pose.offset), now.depth()))
  }

  for i in 2..drawn.size {
    expect (drawn[i].0 - drawn[i - 1].0).is_near(drawn[i - 1].0 - drawn[i - 2].0, 0.004)
    expect (drawn[i].1 - drawn[i - 1].1).is_near(drawn[i - 1].1 - drawn[i - 2].1, 0.0015)
  }
}

test "the water is drawn catching her up after she lifts, by a thirty-sixth of the way each step" {
  var run = after(Docking(Ship(1)), [:wait(18), :pump(90), :wait(10)])
  var bound_for = 0.0
  while run.touch is not none {
    bound_for = run.slosh.shift + run.slosh.speed * step_seconds
    run.advance(step_seconds, false, is_flooding: true)
  }

  var gap = Depiction(run).water.shift - run.slosh.shift
  expect gap.abs() > 0.1 and Depiction(run).water.shift.is_near(bound_for, 0.001)
  for _ in 0..120 {
    run.advance(step_seconds, false, is_flooding: true)
    gap -= gap / 36.0
    expect (Depiction(run).water.shift - run.slosh.shift).is_near(gap, 0.000001)
  }
}
