// Makes each ship, and the berth that's laid for her, from her number alone.
import random { Rng }
import ./balance
import ./berth { Berth, Leeway }
import ./hull { Fitting, FittingKind, Hull }
import ./standing
import ./survey { Survey }
import ./units { Kilograms, Length, Slope, in_meters, meter, millimeter, tonne }

pub const fleet_size = 500

pub type ShipNumber = Int where 1 <= it <= fleet_size

// A rig's ships are from `shortest` meters long to three more than that.
pub table Rig | label: Str    | shortest: Int {
  trawler     | "trawler"     | 30
  tug         | "tug"         | 27
  ferry       | "ferry"       | 34
  lightship   | "lightship"   | 31
  coaster     | "coaster"     | 35
  survey_ship | "survey ship" | 33
}

pub data Ship {
  number: ShipNumber,
  name: Text,
  rig: Rig,
  berth: Berth,
  // Left to herself, she surges this far to each side of the mark.
  natural_swing: Length,
  // The docking sight looks this many tenths of a second ahead for her.
  foresight: Int,
}

const first_words: List<Text> = [
  "Morning", "Silver", "Northern", "Patient", "Bonny", "Grey", "Faithful", "Winter", "Merry",
  "Golden", "Restless", "Island", "Gallant", "Evening", "Humble", "Western", "Lucky", "Amber",
  "Wandering", "Harvest", "Stormy", "Quiet", "Scarlet",
]

const second_words: List<Text> = [
  "Puffin", "Star", "Marigold", "Otter", "Lass", "Heron", "Promise", "Petrel", "Bell", "Thistle",
  "Walrus", "Rose", "Gannet", "Venture", "Curlew", "Maid", "Herring", "Lantern", "Tern", "Hope",
  "Selkie", "Fulmar",
]

// The two lists' sizes have no common factor, so no two ships get the same name.
pub fn name_of(number: ShipNumber) -> Text {
  "{first_words[(number - 1) % first_words.size]} {second_words[(number - 1) % second_words.size]}"
}

// A ship whose blocks haven't been rated yet, which is the slow part of making one.
data Design { rig: Rig, difficulty: Int, berth: Berth }

fn design(number: ShipNumber) -> Design {
  var rng = random.new(number)
  rig = Rig.all[(number - 1) % Rig.all.size]
  difficulty = difficulty_of(edit rng, number)
  leeway = Leeway((1500 - 70 * difficulty) * millimeter)
  Design { rig, difficulty, berth: Berth(make_hull(edit rng, rig, difficulty), leeway) }
}

// The build works this out by trying every ship.
const ships_that_can_rest: Int = List
  .filled_by(fleet_size, i => design(ShipNumber(i + 1)).berth)
  .count(berth => standing.can_rest_unharmed(berth) and standing.has_footing(berth))

pub proof fn every_ship_has_a_resting_position() { claim ships_that_can_rest == 500 }

pub fn Ship.new(number: ShipNumber) -> Ship {
  // Her hull and her blocks are the ones that the build tried.
  spec tried = design(number).berth
  claim result.berth.hull == tried.hull and result.berth.blocks == tried.blocks
  claim result.berth.leeway == tried.leeway and result.number == number

  // The page writes the rating in whole tonnes, and rounds each load to the right side of it.
  claim result.berth.rating % tonne == 0

  Design { rig, difficulty, berth: unrated } = design(number)
  var berth = copy unrated
  berth.rating = rating_for(berth)
  natural_swing = (2200 + 100 * difficulty) * millimeter
  Ship { number, name: name_of(number), rig, berth, natural_swing, foresight: 22 - difficulty }
}

// This climbs from 0 to 11 over the first dozen ships, and then wanders over the harder half.
fn difficulty_of(edit rng: Rng, number: ShipNumber) -> Int {
  if number <= 12 { number - 1 } else { 5 + rng.below(7) }
}

fn make_hull(edit rng: Rng, rig: Rig, difficulty: Int) -> Hull {
  length = (rig.shortest + rng.below(4)) * meter
  draft = (2300 + 100 * rng.below(5)) * millimeter

  // A working hull displaces about a seventh of her length squared times her draft.
  tonnes = (in_meters(length).powi(2) * in_meters(draft) / 7.0).to_int_clamped(1, 1000)
  Hull {
    length,
    draft,
    trim: choose_trim(edit rng, difficulty),
    weight: tonnes * tonne,
    fittings: choose_fittings(edit rng, length, difficulty),
  }
}

// Most ships are down by the stern, but now and then a later one comes in down by the head.
fn choose_trim(edit rng: Rng, difficulty: Int) -> Slope {
  size = (20 + rng.below(12)) * millimeter

  // Stet promises that `float` gives the same numbers in every release, but not that `chance` does.
  if difficulty >= 3 and rng.float() < 0.3 { -size } else { size }
}

fn choose_fittings(edit rng: Rng, length: Length, difficulty: Int) -> List<Fitting> {
  var fittings: List<Fitting> = [Fitting { kind: :rudder, at: -length * 46 / 100 }]
  var kinds: List<FittingKind> = [:sonar_dome, :echo_sounder, :thruster]
  rng.shuffle(edit kinds)
  if difficulty >= 5 {
    fittings.push(Fitting { kind: kinds[0], at: -length * (7 + rng.below(6)) / 100 })
  }

  if difficulty >= 1 {
    fittings.push(Fitting { kind: kinds[1], at: length * (12 + rng.below(8)) / 100 })
  }

  fittings
}

// The blocks are built strong enough that any landing this near the mark is a textbook one.
const textbook_reach = 200 * millimeter

fn rating_for(berth: Berth) -> Kilograms {
  var peak = 0
  for offset in -textbook_reach..=textbook_reach by textbook_reach / 4 {
    peak = max(peak, Survey(berth, balance.resting_pose(berth, offset, balance.dry)).peak_load())
  }

  // The extra percent covers the places between those that were tried.
  (peak * 101).ceil_div(survey.easy_percent * tonne) * tonne
}

// What the survey would find if she came down `offset` ahead of the mark.
pub fn Ship.survey_at(self, offset: Length) -> Survey {
  Survey(@berth, balance.resting_pose(@berth, offset, balance.dry))
}
