import codec
import sha256
import ./berth { block_height }

fn all_ships() -> List<Ship> { List.filled_by(fleet_size, i => Ship(ShipNumber(i + 1))) }

test "every ship in the fleet can stand on her blocks, anywhere in the leeway, with her fittings whole" {
  set_time_limit(120s)
  for ship in all_ships() {
    (hull, leeway) = (ship.berth.hull, ship.berth.leeway)
    for twentieths in -20..=20 {
      offset = leeway * twentieths / 20
      pose = balance.resting_pose(ship.berth, offset, balance.dry)
      survey = Survey(ship.berth, pose)
      expect survey.crushed_fittings.is_empty()
      expect (survey.total_load() - hull.weight).abs() < 50
      expect standing.is_standing(ship.berth, pose)
      for fitting in hull.fittings {
        expect pose.baseline(fitting.at) + hull.tip_height(fitting) > block_height / 2
      }
    }
  }
}

test "every ship stands, if not unharmed, as far from the mark as the mooring lines reach" {
  set_time_limit(120s)
  for ship in all_ships() {
    for offset_mm in -5500..=5500 by 250 {
      pose = balance.resting_pose(ship.berth, offset_mm * millimeter, balance.dry)
      expect standing.is_standing(ship.berth, pose)
    }
  }
}

type Reach = Int where -5_500_000 <= it <= 5_500_000

test "a ship stands at the places in between too" (number: ShipNumber, offset: Reach) {
  berth = design(number).berth
  expect standing.is_standing(berth, balance.resting_pose(berth, offset, balance.dry))
}

test "on the mark, the game brings every ship to the resting position that's proved of her" {
  set_time_limit(120s)
  for ship in all_ships() {
    proved = standing.pose_on_the_mark(ship.berth) else panic("she has no blocks")
    found = balance.resting_pose(ship.berth, 0, balance.dry)
    expect (found.lift - proved.lift).abs() <= 3 and (found.slope - proved.slope).abs() <= 3
  }
}

test "every ship can be docked by the textbook, anywhere within 20 cm of the mark" {
  set_time_limit(120s)
  for ship in all_ships() {
    for offset_mm in -200..=200 by 20 {
      expect ship.survey_at(offset_mm * millimeter).verdict == :textbook
    }
  }
}

test "every ship has a rudder, which is crushed if she lands just outside the leeway" {
  set_time_limit(120s)
  for ship in all_ships() {
    for offset in [-ship.berth.leeway - millimeter, ship.berth.leeway + millimeter] {
      expect ship.survey_at(offset).crushed_fittings.any(fitting => fitting.kind == :rudder)
    }
  }
}

test "no two ships have the same name" {
  expect Set.of(List.filled_by(fleet_size, i => name_of(ShipNumber(i + 1)))).size == fleet_size
}

test "the first dozen ships each have less leeway and more swing than the one before" {
  for number in 2..=12 {
    (earlier, later) = (Ship(ShipNumber(number - 1)), Ship(ShipNumber(number)))
    expect later.berth.leeway < earlier.berth.leeway and later.natural_swing > earlier.natural_swing
  }
}

// People's logbooks and links name ships by number, so a number has to go on giving the same ship.
test "a number always gives the same ship" {
  ship = Ship(1)
  expect (ship.name, ship.rig, ship.berth.hull.weight) == ("Morning Puffin", Rig.trawler, 365_000)
  expect Ship(12).berth.hull.fittings.map(it => it.kind.name)
    == ["rudder", "echo_sounder", "thruster"]
}

// All that makes one ship differ from another, but for her blocks. Lengths are in millimeters.
fn particulars(ship: Ship) -> List<Text> {
  (berth, hull) = (ship.berth, ship.berth.hull)
  [
    "{ship.name}, {ship.rig.label} of {hull.weight} kg",
    "length {hull.length / millimeter}, draft {hull.draft / millimeter}, trim {hull.trim / millimeter}",
    hull.fittings.map(it => "{it.kind.label} at {it.at / millimeter}").join(", "),
    "leeway {berth.leeway / millimeter}, swing {ship.natural_swing / millimeter}, foresight {ship.foresight}",
    "{berth.blocks.size} blocks rated for {berth.rating} kg",
  ]
}

fn fingerprint(ships: [Ship]) -> Text {
  var lines = List<Text>()
  for ship in ships {
    lines.append(particulars(ship))
    for fitting in ship.berth.hull.fittings {
      lines.push("{fitting.aft_edge()} {fitting.fore_edge()} {ship.berth.hull.tip_height(fitting)}")
    }

    for block in ship.berth.blocks {
      lines.push("{block.aft_edge()} {block.fore_edge()} {block.top}")
    }
  }

  codec.hex(sha256.sha256(lines.join("\n"))[..8])
}

test "a ship from beyond the first dozen is the one that she was" {
  expect particulars(Ship(28)) == [
    "Bonny Heron, lightship of 357000 kg",
    "length 33000, draft 2300, trim 24",
    "rudder at -15180, echo sounder at -3300, thruster at 5940",
    "leeway 1080, swing 2800, foresight 16",
    "20 blocks rated for 45000 kg",
  ]
  expect particulars(Ship(137)) == [
    "Quiet Lass, coaster of 508000 kg",
    "length 37000, draft 2600, trim -23",
    "rudder at -17020, sonar dome at -3700, thruster at 5180",
    "leeway 940, swing 3000, foresight 14",
    "24 blocks rated for 53000 kg",
  ]
}

// If this fails, links and logbooks no longer mean what they did. Mend the code, and not the list.
test "all 500 ships and their blocks are the ones that they were" {
  set_time_limit(120s)
  expect all_ships().chunks(100).map(ships => fingerprint(ships)) == [
    "b0f08a32d2c069ed", "ae3bd1ea7a49a90f", "43fd52341e67ce7e", "47d4158f662d821d",
    "1ebee29da10e8f3a",
  ]
}
