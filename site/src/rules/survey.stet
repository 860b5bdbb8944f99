// What the dockmaster finds under a ship that's at rest, and the verdict that follows from it.
import ./berth { Berth, Block }
import ./contact { Pose }
import ./hull { Fitting }
import ./units { Kilograms }

pub type State = clear | loaded | crushed

pub data Reading { block: Block, load: Kilograms, state: State }

// What has been crushed.
pub data Damage { fittings: List<Fitting> = [], blocks: List<Block> = [] }

pub fn Damage.is_empty(self) -> Bool { @fittings.is_empty() and @blocks.is_empty() }

// These go from worst to best.
pub table Verdict | stars: Int {
  fitting_crushed | 0
  blocks_crushed  | 1
  safe            | 2
  textbook        | 3
}

// In a textbook docking, no block carries more than this much of its rating.
pub const easy_percent = 80

pub type Survey {
  // There's one for each block, from aft to forward.
  pub readonly readings: List<Reading>,
  pub readonly crushed_fittings: List<Fitting>,
  pub readonly verdict: Verdict,
}
  claim every reading in @readings {
    if reading.state == :clear { reading.load == 0 }
  }

// The table of stars in README.md, worked out from the loads and contacts themselves.
pub spec fn stars_earned(berth: Berth, pose: Pose, damage: Damage) -> Int {
  (hull, blocks, rating) = (berth.hull, berth.blocks, berth.rating)
  if any it in hull.fittings { damage.fittings.has(it) or is_on_a_block(berth, pose, it) } {
    return 0
  }

  if any block in blocks {
    damage.blocks.has(block) or contact.load(hull, pose, block) > rating
  } {
    return 1
  }

  if any block in blocks { 100 * contact.load(hull, pose, block) > 80 * rating } { return 2 }
  3
}

// `damage` is what was crushed on her way to this pose.
pub fn Survey.new(berth: Berth, pose: Pose, damage: Damage = Damage {}) -> Survey {
  // Each block is reported exactly once.
  claim result.readings.size == berth.blocks.size
  claim every i, reading in result.readings { reading.block == berth.blocks[i] }

  // It's reported with its own load.
  claim every reading in result.readings {
    reading.load == contact.load(berth.hull, pose, reading.block)
  }

  // A block that doesn't touch the hull carries nothing, and any other carries weight.
  claim every reading in result.readings {
    if contact.is_touching(berth.hull, pose, reading.block) {
      reading.load > 0
    } else {
      reading.load == 0
    }
  }

  // It's crushed just if it already was, or if its load is over its rating. Otherwise it's clear
  // just if it carries nothing.
  claim every reading in result.readings {
    (reading.state == :crushed) == (damage.blocks.has(reading.block) or reading.load > berth.rating)
      and (reading.state == :clear) == (reading.load == 0 and not damage.blocks.has(reading.block))
  }

  // A fitting is crushed just if it's on a block, or has been.
  claim result.crushed_fittings
    == berth.hull.fittings.filter(it => damage.fittings.has(it) or is_on_a_block(berth, pose, it))

  // The verdict comes from those loads and contacts.
  claim (result.verdict == :fitting_crushed) == (result.crushed_fittings.size > 0)
  claim if result.crushed_fittings.is_empty() {
    (result.verdict == :blocks_crushed) == result.readings.any(it => it.state == :crushed)
  }

  claim if result.verdict == :safe or result.verdict == :textbook {
    (result.verdict == :textbook) == result.readings.all(it => is_easy(it.load, berth.rating))
  }

  claim result.verdict.stars == stars_earned(berth, pose, damage)

  readings = berth.blocks.map(block => read_block(berth, pose, block, damage.blocks.has(block)))
  crushed_fittings =
    berth.hull.fittings.filter(it => damage.fittings.has(it) or is_on_a_block(berth, pose, it))
  Survey { readings, crushed_fittings, verdict: judge(readings, crushed_fittings, berth.rating) }
}

fn read_block(berth: Berth, pose: Pose, block: Block, is_broken: Bool) -> Reading {
  load = contact.load(berth.hull, pose, block)
  is_crushed = is_broken or load > berth.rating
  state: State = if is_crushed { :crushed } else if load == 0 { :clear } else { :loaded }
  Reading { block, load, state }
}

pub fn is_on_a_block(berth: Berth, pose: Pose, fitting: Fitting) -> Bool {
  claim result
    == any block in berth.blocks { contact.is_fitting_on(berth.hull, fitting, pose, block) }
  claim if result and berth.hull.fittings.has(fitting) { pose.offset.abs() > berth.leeway }

  berth.blocks.any(block => contact.is_fitting_on(berth.hull, fitting, pose, block))
}

fn judge(readings: [Reading], crushed_fittings: [Fitting], rating: Kilograms) -> Verdict {
  if not crushed_fittings.is_empty() { return :fitting_crushed }
  if readings.any(reading => reading.state == :crushed) { return :blocks_crushed }
  if readings.all(reading => is_easy(reading.load, rating)) { :textbook } else { :safe }
}

pub fn is_easy(load: Kilograms, rating: Kilograms) -> Bool {
  claim result == (100 * load <= 80 * rating)

  load * 100 <= rating * easy_percent
}

pub fn Survey.count(self, state: State) -> Int {
  @readings.count(reading => reading.state == state)
}

pub fn Survey.total_load(self) -> Kilograms { @readings.sum(reading => reading.load) }

pub fn Survey.peak_load(self) -> Kilograms {
  claim every reading in @readings { reading.load <= result }
  claim @readings.is_empty() or any reading in @readings { reading.load == result }

  @readings.map(reading => reading.load).max() else 0
}

// No block is left out of the three totals, or counted in two.
pub proof fn totals_add_up(survey: Survey) {
  claim survey.count(:clear) + survey.count(:loaded) + survey.count(:crushed)
    == survey.readings.size
}

// Any ship that comes down within the leeway of the mark keeps her fittings off the blocks, however
// low she sits and however she's tilted.
pub proof fn the_mark_spares_every_fitting(berth: Berth, pose: Pose) {
  require pose.offset.abs() <= berth.leeway
  claim Survey(berth, pose).crushed_fittings.is_empty()
}

// Nobody is praised for a docking that broke something.
pub proof fn praise_means_no_damage(berth: Berth, pose: Pose, damage: Damage) {
  claim if Survey(berth, pose, damage: damage).verdict.stars >= 2 {
    every fitting in berth.hull.fittings { not damage.fittings.has(fitting) }
  }

  claim if Survey(berth, pose, damage: damage).verdict.stars >= 2 {
    every block in berth.blocks {
      not damage.blocks.has(block)
        and contact.load(berth.hull, pose, block) <= berth.rating
        and every fitting in berth.hull.fittings {
          not contact.is_fitting_on(berth.hull, fitting, pose, block)
        }
    }
  }
}
