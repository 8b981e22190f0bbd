// The union's rule: when a crew member's meal penalties fall, and what they come to.

const minutes_allowed = 6 * 60
const period_minutes = 30

// Minutes since the midnight that began the shooting day. A report can write up to 99:59.
pub type Minute = Int where 0 <= it < 100 * 60

pub const max_cents = 100_000_000
pub type Cents = Int where 0 <= it <= max_cents

// What each period costs, from the first on. The last step also prices every period after it.
pub type Steps = List<Cents> where it.size > 0 and every i in 1..it.size { it[i - 1] <= it[i] }

// What the rate book says about one classification.
pub data Rates { minimum_meal: Minute, steps: Steps }

pub data Meal { start: Minute, end: Minute } where start <= end

pub data Shift { call: Minute, meals: List<Meal>, wrap: Minute }
  where call <= wrap
    and every meal in meals { call <= meal.start and meal.end <= wrap }
    and every i in 1..meals.size { meals[i - 1].end <= meals[i].start }

pub data Penalty { at: Minute, cents: Cents }

// Returns the penalties for going without a real meal from `since` to `until`.
fn for_stretch(since: Minute, until: Minute, steps: Steps) -> List<Penalty> {
  claim result.size == periods_reached(until - since)
  claim every period, penalty in result {
    penalty.at == since + 360 + 30 * period and penalty.cents == amount_for(period, steps)
  }

  claim as_due(result) == due_in_stretch(since, until, steps)
  claim every period in 1..result.size { result[period - 1].cents <= result[period].cents }
  claim result.sum(penalty => penalty.cents) == cost_of(periods_reached(until - since), steps)

  first = since + minutes_allowed
  periods = if until < first { 0 } else { (until - first) / period_minutes + 1 }
  List.filled_by(periods, period => Penalty {
    at: first + period * period_minutes,
    cents: steps[min(period, steps.size - 1)],
  })
}

// Returns the shift's penalties, in the order that they fell.
pub fn for_shift(shift: Shift, rates: Rates) -> List<Penalty> {
  claim as_due(result) == due(shift.call, shift.meals, shift.wrap, rates)
  claim result.sum(penalty => penalty.cents) == owed(shift.call, shift.meals, shift.wrap, rates)

  // Nobody is paid for time off the clock, or within six hours of a real meal.
  claim every penalty in result { shift.call + 360 <= penalty.at <= shift.wrap }
  claim every penalty in result { is_clear_of_meals(penalty.at, shift.meals, rates) }

  // No penalty is paid twice.
  claim every i in 1..result.size { result[i - 1].at + 30 <= result[i].at }

  // The amounts never go down while someone waits to eat.
  claim every i in 1..result.size {
    if result[i].at < result[i - 1].at + 360 { result[i - 1].cents <= result[i].cents }
  }

  claim never panics  // A panic would end the server, for every coordinator.

  // Shift only orders neighboring meals, and the loop relies on the order of any two.
  proof meals_are_apart(shift, shift.meals.size)
  var earned = List<Penalty>(), since = shift.call
  for done, meal in shift.meals {
    invariant as_due(earned) + due(since, shift.meals[done..], shift.wrap, rates)
      == due(shift.call, shift.meals, shift.wrap, rates)

    invariant earned.sum(penalty => penalty.cents)
        + owed(since, shift.meals[done..], shift.wrap, rates)
      == owed(shift.call, shift.meals, shift.wrap, rates)

    invariant every penalty in earned { penalty.at <= since }
    invariant every i in 0..done {
      if is_real(shift.meals[i], rates) { shift.meals[i].end <= since }
    }

    invariant every i in done..shift.meals.size { since <= shift.meals[i].start }

    if meal.end - meal.start >= rates.minimum_meal {
      earned.append(for_stretch(since, meal.start, rates.steps))
      since = meal.end
    }
  }

  earned + for_stretch(since, shift.wrap, rates.steps)
}

pub fn total(earned: [Penalty]) -> Int { earned.sum(penalty => penalty.cents) }

// The rest of this file is the rule as the spec words it, and what follows from it. It shares no
// constant or helper with the code above, so that one slip can't change both.

spec fn is_real(meal: Meal, rates: Rates) -> Bool { meal.end - meal.start >= rates.minimum_meal }

spec fn is_clear_of_meals(time: Int, meals: [Meal], rates: Rates) -> Bool {
  every meal in meals {
    if is_real(meal, rates) { time <= meal.start or meal.end + 360 <= time }
  }
}

spec fn periods_reached(minutes_unfed: Int) -> Int {
  claim result >= 0

  if minutes_unfed < 360 { 0 } else { 1 + (minutes_unfed - 360) / 30 }
}

// Periods count from 0.
spec fn amount_for(period: Int, steps: Steps) -> Int {
  if 0 <= period < steps.size { steps[period] } else { steps[steps.size - 1] }
}

spec fn cost_of(periods: Int, steps: Steps) -> Int {
  claim result >= 0

  if periods <= 0 { 0 } else { cost_of(periods - 1, steps) + amount_for(periods - 1, steps) }
}

// What's owed to someone whose clock started at `since`, with these breaks still to come.
pub spec fn owed(since: Int, meals: [Meal], wrap: Int, rates: Rates) -> Int {
  meal = meals.first() else return cost_of(periods_reached(wrap - since), rates.steps)
  if not is_real(meal, rates) { return owed(since, meals[1..], wrap, rates) }
  cost_of(periods_reached(meal.start - since), rates.steps)
    + owed(meal.end, meals[1..], wrap, rates)
}

// A penalty as the rule gives it, with no limit on its numbers.
pub spec data Due { at: Int, cents: Int }

pub spec fn as_due(earned: [Penalty]) -> [Due] {
  earned.map(penalty => Due { at: penalty.at, cents: penalty.cents })
}

spec fn due_in_stretch(since: Int, until: Int, steps: Steps) -> [Due] {
  range_list(0, periods_reached(until - since))
    .map(period => Due { at: since + 360 + 30 * period, cents: amount_for(period, steps) })
}

// The penalties due to someone whose clock started at `since`, with these breaks still to come.
pub spec fn due(since: Int, meals: [Meal], wrap: Int, rates: Rates) -> [Due] {
  meal = meals.first() else return due_in_stretch(since, wrap, rates.steps)
  if not is_real(meal, rates) { return due(since, meals[1..], wrap, rates) }
  due_in_stretch(since, meal.start, rates.steps) + due(meal.end, meals[1..], wrap, rates)
}

pub proof fn a_later_wrap_takes_nothing_away(early: Shift, late: Shift, rates: Rates) {
  require early.call == late.call and early.meals == late.meals and early.wrap <= late.wrap

  claim total(for_shift(early, rates)) <= total(for_shift(late, rates))
  claim as_due(for_shift(early, rates)).is_prefix_of(as_due(for_shift(late, rates)))

  owed_grows(early.call, early.meals, early.wrap, late.wrap, rates)
}

proof fn owed_grows(since: Int, meals: [Meal], early: Int, late: Int, rates: Rates) {
  require early <= late

  claim owed(since, meals, early, rates) <= owed(since, meals, late, rates)
  claim due(since, meals, early, rates).is_prefix_of(due(since, meals, late, rates))

  if meals.first() is some(meal) {
    owed_grows(if is_real(meal, rates) { meal.end } else { since }, meals[1..], early, late, rates)
  }
}

pub proof fn a_short_break_changes_nothing(taken: Shift, skipped: Shift, at: Size, rates: Rates) {
  require at < taken.meals.size and not is_real(taken.meals[at], rates)
  require skipped.call == taken.call and skipped.wrap == taken.wrap
  require skipped.meals == taken.meals[..at] + taken.meals[at + 1..]

  claim total(for_shift(taken, rates)) == total(for_shift(skipped, rates))
  claim as_due(for_shift(taken, rates)) == as_due(for_shift(skipped, rates))

  owed_ignores(taken.call, taken.meals, at, taken.wrap, rates)
}

proof fn owed_ignores(since: Int, meals: [Meal], at: Int, wrap: Int, rates: Rates) {
  require 0 <= at < meals.size and not is_real(meals[at], rates)

  claim owed(since, meals, wrap, rates) == owed(since, meals[..at] + meals[at + 1..], wrap, rates)
  claim due(since, meals, wrap, rates) == due(since, meals[..at] + meals[at + 1..], wrap, rates)

  if at > 0 {
    next = if is_real(meals[0], rates) { meals[0].end } else { since }
    owed_ignores(next, meals[1..], at - 1, wrap, rates)
  }
}

// Whenever someone has worked six hours without a real meal, a penalty has fallen in the last half
// hour.
pub proof fn nobody_goes_hungry_unpaid(shift: Shift, rates: Rates, now: Minute) {
  require shift.call + 360 <= now <= shift.wrap and is_clear_of_meals(now, shift.meals, rates)

  claim any penalty in for_shift(shift, rates) { now - 30 < penalty.at <= now }

  due_covers(shift.call, shift.meals, shift.wrap, rates, now)
}

proof fn due_covers(since: Int, meals: [Meal], wrap: Int, rates: Rates, now: Int) {
  require since + 360 <= now <= wrap and is_clear_of_meals(now, meals, rates)

  claim any penalty in due(since, meals, wrap, rates) { now - 30 < penalty.at <= now }

  if meals.first() is some(meal) and (not is_real(meal, rates) or meal.start < now) {
    due_covers(if is_real(meal, rates) { meal.end } else { since }, meals[1..], wrap, rates, now)
  } else {
    prove now - 30 < due(since, meals, wrap, rates)[(now - since - 360) / 30].at <= now
  }
}

proof fn meals_are_apart(shift: Shift, count: Int) {
  require 0 <= count <= shift.meals.size

  claim every later in 0..count {
    every earlier in 0..later { shift.meals[earlier].end <= shift.meals[later].start }
  }

  if count > 0 { meals_are_apart(shift, count - 1) }
}
