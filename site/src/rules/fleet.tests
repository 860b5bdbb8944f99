import ./berth { block_height }

fn all_ships() -> List<Ship> { List.filled_by(fleet_size, i => Ship(ShipNumber(i + 1))) }

test "every ship in the fleet can stand on her blocks, anywhere in the leeway, with her fittings whole" {
  set_time_limit(120s)
  for ship in all_ships() {
    (hull, leeway) = (ship.berth.hull, ship.berth.leeway)
    for offset in [-leeway, 0, leeway] {
      pose = balance.resting_pose(ship.berth, offset, balance.dry)
      survey = Survey(ship.berth, pose)
      expect survey.crushed_fittings.is_empty()
      expect (survey.total_load() - hull.weight).abs() < 50
      for fitting in hull.fittings {
        expect pose.baseline(fitting.at) + hull.tip_height(fitting) > block_height / 2
      }
    }
  }
}

test "every ship can be docked by the textbook, anywhere within 20 cm of the mark" {
  set_time_limit(120s)
  for ship in all_ships() {
    for offset_mm in -200..=200 by 20 {
      expect ship.survey_at(offset_mm * millimeter).verdict == :textbook
    }
  }
}

test "every ship has a rudder, which is crushed if she lands just outside the leeway" {
  set_time_limit(120s)
  for ship in all_ships() {
    for offset in [-ship.berth.leeway - millimeter, ship.berth.leeway + millimeter] {
      expect ship.survey_at(offset).crushed_fittings.any(fitting => fitting.kind == :rudder)
    }
  }
}

test "no two ships have the same name" {
  expect Set.of(List.filled_by(fleet_size, i => name_of(ShipNumber(i + 1)))).size == fleet_size
}

test "the first dozen ships each have less leeway and more swing than the one before" {
  for number in 2..=12 {
    (earlier, later) = (Ship(ShipNumber(number - 1)), Ship(ShipNumber(number)))
    expect later.berth.leeway < earlier.berth.leeway and later.natural_swing > earlier.natural_swing
  }
}

// People's logbooks and links name ships by number, so a number has to go on giving the same ship.
test "a number always gives the same ship" {
  ship = Ship(1)
  expect (ship.name, ship.rig, ship.berth.hull.weight) == ("Morning Puffin", Rig.trawler, 365_000)
  expect Ship(12).berth.hull.fittings.map(it => it.kind.name)
    == ["rudder", "echo_sounder", "thruster"]
}
