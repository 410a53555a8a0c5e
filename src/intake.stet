// Decides how much outdoor air to take in.
import ./measures { Percent, Temperature }

const least_ventilation = 10

// Ventilation gives way before the mix gets cold enough to threaten the coils.
const coldest_mix = 70

// Outdoor air has to be more than a degree cooler than the return air to be worth cooling with.
// It's phased in over the next two degrees, so that the damper doesn't swing at the changeover.
const least_advantage = 10
const full_advantage = 30
const phase_step = 100 / (full_advantage - least_advantage)  // percent for each tenth of a degree

// What the intake did last. A tenth of a degree can be worth several percent of outdoor air, so an
// intake that went by the readings alone would flick whenever one of them did.
pub data Course { is_closing: Bool = false, is_free_cooling: Bool = false }

pub data Choice {
  damper: Percent,
  is_free_cooling: Bool,  // whether cooling calls for more outdoor air than ventilation needs
}

pub fn Course.after(self, from: Percent, to: Percent, is_free_cooling: Bool) -> Course {
  Course { is_closing: if to == from { @is_closing } else { to < from }, is_free_cooling }
}

// The choice neither turns the damper back from where it is, nor starts or stops free cooling.
pub fn Course.is_kept_by(self, choice: Choice, damper: Percent) -> Bool {
  choice.is_free_cooling == @is_free_cooling
    and if @is_closing { choice.damper <= damper } else { choice.damper >= damper }
}

pub data Situation {
  outdoor: Temperature,
  returning: Temperature,
  fresh_air: Percent,  // the stalest room's demand
  damper: Percent,
  course: Course,
}

pub fn choose(situation: Situation, supply_target: Temperature) -> Choice {
  Situation { outdoor, returning, fresh_air, damper, course } = situation
  ventilation = for_ventilation(fresh_air, outdoor, returning)

  // This share would keep free cooling on, without turning back a damper that was opening.
  kept = if not course.is_free_cooling {
    0
  } else if course.is_closing {
    ventilation + 1
  } else {
    max(damper, ventilation + 1)
  }

  cooling = for_cooling(supply_target, outdoor, returning, kept)
  wanted = max(ventilation, cooling)

  // A damper that was closing doesn't turn back for one percent.
  stops_short = course.is_closing and damper == wanted - 1 and damper >= least_ventilation
  Choice {
    damper: if stops_short { damper } else { wanted },
    is_free_cooling: cooling > ventilation,
  }
}

// Outdoor air can do all of the cooling, and the damper is within a percent of doing it. In a frost
// that can leave the mix a degree too warm, but a coil that made it up would turn at every step.
pub fn suffices(situation: Situation, supply_target: Temperature) -> Bool {
  Situation { outdoor, returning, damper, .. } = situation
  outdoor < supply_target and damper >= most_before(supply_target, outdoor, returning) - 1
}

// The share of outdoor air that keeps the stalest room fresh.
fn for_ventilation(fresh_air: Percent, outdoor: Temperature, returning: Temperature) -> Percent {
  wanted = measures.scale(fresh_air, from: least_ventilation)
  min(wanted, most_before(coldest_mix, outdoor, returning))
}

// The share of outdoor air that brings the mix nearest to `supply_target`, or 0 if it can't help.
// While it's being phased in, it doesn't fall from `kept` for a single tenth of a degree.
fn for_cooling(
  supply_target: Temperature,
  outdoor: Temperature,
  returning: Temperature,
  kept: Int = 0,
) -> Percent {
  advantage = returning - outdoor
  if advantage <= least_advantage { return 0 }
  phased_in = phase_step * (advantage - least_advantage)
  allowed = if phased_in < kept <= phased_in + phase_step { kept } else { phased_in }
  min(allowed, most_before(supply_target, outdoor, returning))
}

// The most outdoor air that can be mixed in without taking the mix below `floor`.
fn most_before(floor: Temperature, outdoor: Temperature, returning: Temperature) -> Percent {
  if outdoor >= floor { return 100 }
  if returning <= floor { return 0 }
  100 * (returning - floor) / (returning - outdoor)
}

expect for_ventilation(0, 300, 220) == 10
expect for_ventilation(100, 300, 220) == 100
expect for_ventilation(100, -80, 220) == 50

expect for_cooling(160, 100, 220) == 50
expect for_cooling(160, 190, 220) == 100
expect for_cooling(160, 200, 220) == 50
expect for_cooling(160, 210, 220) == 0
expect for_cooling(160, 220, 220) == 0
expect for_cooling(220, 100, 220) == 0

expect for_cooling(160, 200, 220, kept: 55) == 55
expect for_cooling(160, 200, 220, kept: 56) == 50
expect for_cooling(210, 200, 220, kept: 55) == 50
expect for_cooling(160, 210, 220, kept: 5) == 0

test "the damper stops one percent short rather than turn back, but not below a tenth" {
  (fresh_air, damper, is_closing, chosen) =
    each((50, 54, true, 54), (50, 54, false, 55), (50, 53, true, 55), (0, 9, true, 10))
  course = Course { is_closing }
  situation = Situation { outdoor: 300, returning: 220, fresh_air, damper, course }
  expect choose(situation, supply_target: 160).damper == chosen
}

test "free cooling that's being phased in doesn't stop until ventilation is a whole step ahead" {
  (fresh_air, was_on, is_on) = each((49, true, true), (50, true, false), (49, false, false))
  course = Course { is_closing: true, is_free_cooling: was_on }
  situation = Situation { outdoor: 200, returning: 220, fresh_air, damper: 60, course }
  expect choose(situation, supply_target: 160).is_free_cooling == is_on
}
