// The return air is at 22 °C in all of these.
fn situation_with(
  outdoor: Temperature,
  fresh_air: Percent = 0,
  damper: Percent = 0,
  course: Course = Course {},
) -> Situation {
  Situation { outdoor, returning: 220, fresh_air, wants_cooling: true, damper, course }
}

expect for_ventilation(0, 300, 220) == 10
expect for_ventilation(100, 300, 220) == 100
expect for_ventilation(100, -80, 220) == 50

test "cooling takes the outdoor air that brings the mix nearest its target, once it's phased in" {
  (target, outdoor, share) = each(
    (160, 100, 50),
    (160, 190, 100),
    (160, 200, 50),
    (160, 210, 0),
    (160, 220, 0),
    (220, 100, 0),
  )

  expect for_cooling(target, situation_with(outdoor), ventilation: 0) == share
}

test "free cooling lags by one step of its phasing, but not past its target or the changeover" {
  (target, outdoor, damper, share) =
    each((160, 200, 55, 55), (160, 200, 56, 50), (210, 200, 55, 50), (160, 210, 5, 0))
  situation = situation_with(outdoor, damper: damper, course: Course { is_free_cooling: true })
  expect for_cooling(target, situation, ventilation: 0) == share
}

test "the damper stops one percent short rather than turn back, but not below a tenth" {
  (fresh_air, damper, is_closing, chosen) =
    each((50, 54, true, 54), (50, 54, false, 55), (50, 53, true, 55), (0, 9, true, 10))
  situation = situation_with(outdoor: 300, fresh_air, damper, Course { is_closing })
  expect choose(situation, usual_target: 160).damper == chosen
}

test "free cooling that's being phased in doesn't stop until ventilation is a whole step ahead" {
  (fresh_air, was_on, is_on) = each((49, true, true), (50, true, false), (49, false, false))
  course = Course { is_closing: true, is_free_cooling: was_on }
  situation = situation_with(outdoor: 200, fresh_air, damper: 60, course)
  expect choose(situation, usual_target: 160).is_free_cooling == is_on
}

// At 12 °C outdoors, a tenth of a degree on the target is worth one percent of outdoor air.
test "the supply target gives way only when a tenth of a degree saves a turn" {
  (damper, is_closing, supply_target, chosen) = each(
    (60, false, 160, 60),
    (61, false, 159, 61),
    (62, false, 160, 60),
    (58, true, 161, 58),
    (57, true, 160, 60),
  )

  course = Course { is_closing, is_free_cooling: true }
  situation = situation_with(outdoor: 120, fresh_air: 0, damper, course)
  expect choose(situation, usual_target: 160)
    == Choice { supply_target, damper: chosen, is_free_cooling: true }
  expect choose(Situation { ..situation, wants_cooling: false }, 160).supply_target == 160
}
