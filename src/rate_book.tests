// These tests call the real C module, in its sandbox.
import sim

const two_classes = """
  # Cents for each half hour.
  minimum_meal 30

  class grip: 750 1000 1250
  class camera operator: 850 850
  """

test "each classification has its own steps" {
  book = RateBook.load(two_classes)
  expect book.quote("grip") == :ok(Quote { minimum_meal: 30, cents: [750, 1000, 1250] })
  expect book.quote("camera operator") == :ok(Quote { minimum_meal: 30, cents: [850, 850] })
  expect book.quote(each("", "gri", "grips", "Grip", "grip\0", "%s%n")) == :ok(none)
}

test "a book may come from Windows, with tabs and the extreme amounts" {
  book = RateBook.load("\u{feff}class\tgrip :0\t100000000\r\n minimum_meal 1440 \r\n")
  expect book.quote("grip") == :ok(Quote { minimum_meal: 1440, cents: [0, 100_000_000] })
}

fn refusal_of(contents: Str) -> Text {
  _ = RateBook.load(contents) catch e { return e.message }
  "it loaded"
}

test "a bad book is refused with the line and the reason" {
  expect refusal_of("") == "there is no minimum_meal"
  expect refusal_of("minimum_meal 30") == "there is no class"
  expect refusal_of("\ngrip: 1") == "line 2: expected minimum_meal or class"
  expect refusal_of("minimum_meal {each("", "0", "1441", "30 45", "-1")}")
    == "line 1: minimum_meal has to be from 1 to 1440 minutes"
  expect refusal_of("minimum_meal 1\nminimum_meal 1") == "line 2: minimum_meal is given twice"
  expect refusal_of("class : 1") == "line 1: a class needs a name"
  expect refusal_of("class grip, key: 1") == "line 1: a class's name can't have a comma"
  expect refusal_of("class a: 1\nclass a: 2") == "line 2: this class is given twice"
  expect refusal_of(each("class a:", "class a 1"))
    == "line 1: expected a name, a colon and at least one step"
  expect refusal_of("class a: {each("-1", "7.50", "1,000", "100000001", "9".repeat(30))}")
    == "line 1: a step has to be whole cents, from 0 to 100000000"
  expect refusal_of("class a: 1 3 2") == "line 1: a step is less than the one before it"
}

test "any steps are quoted as written, or refused if they go down" (first: u16, rest: List<u16>) {
  cents = [Int(first)] + rest.map(step => Int(step))
  contents = "minimum_meal 45\nclass a:{cents.map(step => "{step}").join(" ")}"
  if cents.is_sorted() {
    expect RateBook.load(contents).quote("a") == :ok(Quote { minimum_meal: 45, cents })
  } else {
    expect refusal_of(contents) == "line 2: a step is less than the one before it"
  }
}

// Some begin or end as others do, which a careless lookup would confuse.
const class_names: List<Text> = ["grip", "grip 2", "key grip", "Grip", "g", "class", "opérateur"]

type Minimum = Int where 1 <= it <= 1440

test "any book's classifications each get their own steps, and its minimum meal" (
  minimum_meal: Minimum,
  minimum_at: u8,
  classes: List<(u8, Cents, List<Cents>)>,
) {
  var written = Map<Text, List<Int>>()
  for (choice, first, rest) in classes {
    name = class_names[Int(choice) % class_names.size]
    written[name] = ([first] + rest).map(step => Int(step)).sorted()
  }

  if written.is_empty() { return }
  var lines = written.map((name, cents) => "class {name}: {cents.map(step => "{step}").join(" ")}")
  lines.insert(Int(minimum_at) % (lines.size + 1), "minimum_meal {minimum_meal}")
  book = RateBook.load(lines.join("\n"))
  for name in class_names {
    expect book.quote(name) == :ok(written.get(name).map(cents => Quote { minimum_meal, cents }))
  }
}

test "a damaged book never crashes the module" (
  at: u8,
  removed: u8,
  inserted: List<u8>,
  name: Text,
) {
  whole = two_classes.bytes
  from = Int(at) % whole.size
  to = min(from + Int(removed) % 8, whole.size)
  book = RateBook.load(concat([whole[..from], inserted, whole[to..]])) catch _ { return }
  _ = book.quote("grip")
  _ = book.quote(name)
}

const grip: Rates = Rates { minimum_meal: 30, steps: [750, 1000, 1250] }

test "rates are the module's quote" {
  book = open(two_classes)
  expect rates_for(book, "grip") == grip
  expect rates_for(book, "gaffer") is none
}

test "a quote that breaks the rules is never used, and the module is asked again" {
  book = open(two_classes)
  sim.allow_panics(1)
  RateBooks.quote.answer_next(
    :ok(
      each(
        Quote { minimum_meal: 30, cents: [] },
        Quote { minimum_meal: 30, cents: [-1, 5] },
        Quote { minimum_meal: 30, cents: [5, 7, 6] },
        Quote { minimum_meal: 30, cents: [100_000_001] },
        Quote { minimum_meal: 0, cents: [5] },
        Quote { minimum_meal: 1441, cents: [5] },
      )
    )
  )
  expect rates_for(book, "grip") == grip
}

test "the module is asked again after a reply that doesn't fit its type" {
  book = open(two_classes)
  RateBooks.quote.answer_next(:malformed)
  expect rates_for(book, "grip") == grip
}

test "a module that keeps failing is given up on, until the next question" {
  book = open(two_classes)
  sim.allow_panics(10)
  for _ in 0..10 {
    RateBooks.quote.answer_next(:ok(Quote { minimum_meal: 30, cents: [2, 1] }))
  }

  expect rates_for(book, "grip") fails ModuleIsDown {}
  expect rates_for(book, "grip") == grip
}

test "a module that doesn't answer in time isn't asked again, until the next question" {
  book = open(two_classes)
  RateBooks.quote.answer_next(each(:timed_out, :canceled))
  expect rates_for(book, "grip") fails ModuleIsDown {}
  expect RateBooks.quote.calls.size == 1
  expect rates_for(book, "grip") == grip
}
