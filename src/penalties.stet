// The union's rule: when a crew member's meal penalties fall, and what they come to.

const minutes_allowed = 6 * 60
const period_minutes = 30

// Minutes since the midnight that began the shooting day. A report can write up to 99:59.
pub type Minute = Int where 0 <= it < 100 * 60

pub const max_cents = 100_000_000
pub type Cents = Int where 0 <= it <= max_cents

// What each period costs, from the first on. The last step also prices every period after it.
pub type Steps = List<Cents> where it.size > 0 and every i in 1..it.size { it[i - 1] <= it[i] }

// What the rate book says about one classification.
pub data Rates { minimum_meal: Minute, steps: Steps }

pub data Meal { start: Minute, end: Minute } where start <= end

pub data Shift { call: Minute, meals: List<Meal>, wrap: Minute }
  where call <= wrap
    and every meal in meals { call <= meal.start and meal.end <= wrap }
    and every i in 1..meals.size { meals[i - 1].end <= meals[i].start }

pub data Penalty { at: Minute, cents: Cents }

// Returns the penalties for going without a real meal from `since` to `until`.
fn for_stretch(since: Minute, until: Minute, steps: Steps) -> List<Penalty> {
  first = since + minutes_allowed
  periods = if until < first { 0 } else { (until - first) / period_minutes + 1 }
  List.filled_by(periods, period => Penalty {
    at: first + period * period_minutes,
    cents: steps[min(period, steps.size - 1)],
  })
}

// Returns the shift's penalties, in the order that they fell.
pub fn for_shift(shift: Shift, rates: Rates) -> List<Penalty> {
  var earned = List<Penalty>(), since = shift.call
  for meal in shift.meals {
    if meal.end - meal.start >= rates.minimum_meal {
      earned.append(for_stretch(since, meal.start, rates.steps))
      since = meal.end
    }
  }

  earned + for_stretch(since, shift.wrap, rates.steps)
}

pub fn total(earned: [Penalty]) -> Int { earned.sum(penalty => penalty.cents) }
