// The flood valve's rules, which are in docking.stet.
import ./docking { Docking }
import ./fleet { Ship }
import ./samples { after }
import ./units { in_meters }

fn water(run: Docking) -> Text {
  "{run.depth().to_fixed(2)} m, with {in_meters(run.reserve).to_fixed(2)} m in reserve"
}

test "the valve raises the water half a meter a second, and pays only for what comes in" {
  var run = after(Docking(Ship(1)), [:flood(10)])
  expect water(run) == "9.50 m, with 3.00 m in reserve" and not run.is_flooded()
  run = after(run, [:pump(20), :wait(10)])
  expect water(run) == "8.30 m, with 3.00 m in reserve"
  run = after(run, [:both(10)])
  expect water(run) == "8.80 m, with 2.50 m in reserve" and run.is_flooded()
  run = after(run, [:flood(30)])
  expect water(run) == "9.50 m, with 1.80 m in reserve"
  expect water(after(run, [:pump(20), :wait(10)])) == "8.30 m, with 1.80 m in reserve"
}

test "six seconds spend the whole reserve at any frame rate, and nothing comes in after that" {
  frame_rate = each(10, 24, 60, 144)
  var run = after(Docking(Ship(1)), [:pump(60), :wait(10)])
  before = run.level
  for _ in 0..6 * frame_rate { run.advance(1.0 / F64(frame_rate), false, is_flooding: true) }
  expect run.reserve == 0 and run.level == before + 3_000_000
  expect after(run, [:flood(10)]).level == run.level
}

test "a pump that's still held runs down under the valve, just as if it had been let go" {
  start = after(Docking(Ship(1)), [:pump(30)])
  expect after(start, [:both(10)]) == after(start, [:flood(10)])
  expect water(after(start, [:both(10)])) == "8.20 m, with 2.50 m in reserve"
}

test "the inflow doesn't push her, and her swing follows the depth" {
  var run = after(Docking(Ship(1)), [:pump(50), :wait(10)])
  var twin = copy run.slosh
  for _ in 0..500 {
    run.advance(0.008, false, is_flooding: true)
    twin.advance(0.008, run.depth(), 0.0, 2.2)
  }

  expect run.slosh == twin and water(run) == "8.50 m, with 1.00 m in reserve"
}

test "a dry dock is final" {
  dry = after(Docking(Ship(1)), [:pump(160)])
  flooded = after(dry, [:flood(20)])
  expect flooded.is_dry() and not flooded.is_flooded() and flooded.outcome() == dry.outcome()
}
