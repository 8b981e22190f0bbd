const grip: Rates = Rates { minimum_meal: 30, steps: [750, 1000, 1250] }

// Returns the time and amount of each penalty, for a grip whose call is at minute 0.
fn earned_by(meals: List<(Minute, Minute)>, wrap: Minute) -> List<(Int, Int)> {
  shift = Shift { call: 0, meals: meals.map(((start, end)) => Meal { start, end }), wrap }
  for_shift(shift, grip).map(penalty => (Int(penalty.at), Int(penalty.cents)))
}

test "the first penalty falls at exactly six hours, and one more each half hour" {
  expect earned_by([], each(0, 359)) == []
  expect earned_by([], each(360, 361, 389)) == [(360, 750)]
  expect earned_by([], 390) == [(360, 750), (390, 1000)]
}

test "the last step prices every later period" {
  expect earned_by([], 450) == [(360, 750), (390, 1000), (420, 1250), (450, 1250)]
}

test "a meal of the minimum length resets the clock and the steps" {
  expect earned_by([(359, 389)], 748) == []
  expect earned_by([(390, 420)], 780) == [(360, 750), (390, 1000), (780, 750)]
}

test "short breaks don't reset the clock, even back to back" {
  expect earned_by([(300, 329)], 360) == [(360, 750)]
  expect earned_by([(300, 320), (320, 340)], 360) == [(360, 750)]
  expect earned_by([(350, 370)], 370) == [(360, 750)]
}

test "a meal may begin at call or end at wrap" {
  expect earned_by([(0, 30)], 390) == [(390, 750)]
  expect earned_by([(360, 420)], 420) == [(360, 750)]
}

// Follows the spec's words with a stopwatch, a minute at a time.
fn stopwatch(shift: Shift, rates: Rates) -> List<Penalty> {
  real_meals = shift.meals.filter(meal => meal.end - meal.start >= rates.minimum_meal)
  var earned = List<Penalty>(), hungry_for = 0, step = 0
  for now in shift.call..=shift.wrap {
    if hungry_for >= 360 and hungry_for % 30 == 0 {
      earned.push(Penalty { at: now, cents: rates.steps[step] })
      if step + 1 < rates.steps.size { step += 1 }
    }

    hungry_for += 1
    if real_meals.any(meal => meal.start <= now < meal.end) {
      hungry_for = 0
      step = 0
    }
  }

  earned
}

type Work = Int where 0 <= it <= 600
type Rest = Int where 0 <= it <= 60
type Minimum = Int where 1 <= it <= 60

test "penalties agree with a stopwatch" (
  call: Work,
  spells: List<(Work, Rest)>,
  last_spell: Work,
  minimum_meal: Minimum,
) {
  var meals = List<Meal>(), now: Int = call
  for (work, rest) in spells.first_items(7) {
    meals.push(Meal { start: now + work, end: now + work + rest })
    now += work + rest
  }

  shift = Shift { call, meals, wrap: now + last_spell }
  rates = Rates { minimum_meal, steps: [0, 700, 700, 1300, 5000] }
  expect for_shift(shift, rates) == stopwatch(shift, rates)
}
