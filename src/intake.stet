// Decides how much outdoor air to take in, and holds that steady.
import ./measures { Percent, Temperature }

const least_ventilation = 10

// Ventilation gives way before the mix gets cold enough to threaten the coils.
const coldest_mix = 70

// Outdoor air has to be more than a degree cooler than the return air to be worth cooling with.
// It's phased in over the next two degrees, so that the damper doesn't swing at the changeover.
const least_advantage = 10
const full_advantage = 30
const phase_step = 100 / (full_advantage - least_advantage)  // percent for each tenth of a degree

pub data Situation {
  outdoor: Temperature,
  returning: Temperature,
  fresh_air: Percent,   // the stalest room's demand
  wants_cooling: Bool,  // whether any room asks for it
  damper: Percent,
  course: Course,
}

pub data Choice {
  supply_target: Temperature,
  damper: Percent,
  is_free_cooling: Bool,  // whether cooling calls for more outdoor air than ventilation needs
}

// Chooses the intake, and with it the supply target, which may give way to hold the intake steady.
pub fn choose(situation: Situation, usual_target: Temperature) -> Choice {
  claim usual_target - 1 <= result.supply_target <= usual_target + 1
  claim mixes_well(result, situation)

  usual = aim_for(usual_target, situation)
  if not situation.wants_cooling or stays_on_course(usual, situation) { return usual }
  give_way(usual_target, situation) else usual
}

// Takes in what ventilation needs, or more if that helps to reach `supply_target`.
fn aim_for(supply_target: Temperature, situation: Situation) -> Choice {
  claim mixes_well(result, situation)

  ventilation = for_ventilation(situation.fresh_air, situation.outdoor, situation.returning)
  cooling = for_cooling(supply_target, situation, ventilation)
  Choice {
    supply_target,
    damper: stop_short(max(ventilation, cooling), situation),
    is_free_cooling: cooling > ventilation,
  }
}

// Outdoor air can do all of the cooling, and the damper is within a percent of doing it. In a frost
// that can leave the mix a degree too warm, but a coil that made it up would turn at every step.
pub fn suffices(situation: Situation, supply_target: Temperature) -> Bool {
  Situation { outdoor, returning, damper, .. } = situation
  outdoor < supply_target and damper >= most_before(supply_target, outdoor, returning) - 1
}

// The share of outdoor air that keeps the stalest room fresh.
fn for_ventilation(fresh_air: Percent, outdoor: Temperature, returning: Temperature) -> Percent {
  wanted = measures.scale(fresh_air, from: least_ventilation)
  min(wanted, most_before(coldest_mix, outdoor, returning))
}

// The share of outdoor air that brings the mix nearest to `supply_target`, or 0 if it can't help.
fn for_cooling(supply_target: Temperature, situation: Situation, ventilation: Percent) -> Percent {
  Situation { outdoor, returning, .. } = situation
  advantage = returning - outdoor
  if advantage <= least_advantage { return 0 }
  phased_in = phase_step * (advantage - least_advantage)
  allowed = lag_behind(phased_in, situation, ventilation)
  min(allowed, most_before(supply_target, outdoor, returning))
}

// The most outdoor air that can be mixed in without taking the mix below `floor`.
fn most_before(floor: Temperature, outdoor: Temperature, returning: Temperature) -> Percent {
  if outdoor >= floor { return 100 }
  if returning <= floor { return 0 }
  100 * (returning - floor) / (returning - outdoor)
}

// ## Holding steady
//
// A tenth of a degree can be worth several percent of outdoor air, so an intake that went by the
// readings alone would flick whenever one of them did. It remembers its course instead, and has
// three ways to stay on it: `lag_behind`, `stop_short` and, if those aren't enough, `give_way`.

// Which way the damper last moved, and whether free cooling was on a second ago.
pub data Course { is_closing: Bool = false, is_free_cooling: Bool = false }

pub fn Course.after(self, from: Percent, to: Percent, is_free_cooling: Bool) -> Course {
  Course { is_closing: if to == from { @is_closing } else { to < from }, is_free_cooling }
}

// The choice neither turns the damper back from where it is, nor starts or stops free cooling.
fn stays_on_course(choice: Choice, situation: Situation) -> Bool {
  Situation { damper, course, .. } = situation
  choice.is_free_cooling == course.is_free_cooling
    and if course.is_closing { choice.damper <= damper } else { choice.damper >= damper }
}

// Free cooling that's on may lag its phasing out by a tenth of a degree. To stay on course it needs
// more air than ventilation takes, and no less than a damper that was opening already gives.
fn lag_behind(phased_in: Int, situation: Situation, ventilation: Percent) -> Int {
  Situation { damper, course, .. } = situation
  if not course.is_free_cooling { return phased_in }
  needed = if course.is_closing { ventilation + 1 } else { max(damper, ventilation + 1) }
  if phased_in < needed <= phased_in + phase_step { needed } else { phased_in }
}

// A damper that was closing doesn't turn back for one percent, unless it's below a tenth.
fn stop_short(wanted: Percent, situation: Situation) -> Percent {
  Situation { damper, course, .. } = situation
  is_near_enough = damper == wanted - 1 and damper >= least_ventilation
  if course.is_closing and is_near_enough { damper } else { wanted }
}

// Returns a choice that stays on course by moving the target a tenth of a degree, if there is one.
fn give_way(usual_target: Temperature, situation: Situation) -> Choice? {
  for target in [usual_target + 1, usual_target - 1] {
    choice = aim_for(target, situation)
    if stays_on_course(choice, situation) { return choice }
  }

  none
}

// ## For the claims

// The temperature of air that has `share` percent from outdoors, times 100.
pub spec fn mix(outdoor: Int, returning: Int, share: Int) -> Int {
  share * outdoor + (100 - share) * returning
}

// The mix isn't too cold, and cool air isn't passed over. The claims of control.plan rest on this.
spec fn mixes_well(choice: Choice, situation: Situation) -> Bool {
  Situation { outdoor, returning, course, .. } = situation
  (mixed, target) = (mix(outdoor, returning, choice.damper), 100 * choice.supply_target)
  more = choice.damper + if course.is_closing { 2 } else { 1 }
  mixed >= (if choice.is_free_cooling { target } else { 100 * min(returning, 70) })
    and (outdoor > returning - 30 or more > 100 or mix(outdoor, returning, more) < target)
}
