import sim
import ./rate_book { Quote, RateBooks }

fn answer_to(lines: Str) -> Text {
  book = rate_book.open("minimum_meal 30\nclass grip: 750 1000 1250\nclass extra: 0 5")
  var wrap_report = Report.new()
  for line in lines.lines() { wrap_report.add_line(line) }
  answer(wrap_report, book)
}

const three_people = """
  Ana, grip, 07:00, 13:45, 14:15, 20:15
  Bo, grip, 07:00, 12:00, 12:30, 18:00
  Cy, extra, 18:00, 22:00, 22:20, 25:00
  """

const their_answer = """
  CREW Ana, grip, 3, 25.00, 13:00 7.50, 13:30 10.00, 20:15 7.50
  CREW Bo, grip, 0, 0.00
  CREW Cy, extra, 3, 0.10, 24:00 0.00, 24:30 0.05, 25:00 0.05
  TOTAL 25.10

  """

expect answer_to(three_people) == their_answer
expect answer_to("") == "TOTAL 0.00\n"

test "a report with mistakes is refused whole, and each is listed" {
  expect answer_to("Ana,grip,7:00,19:00\nBo,chef,7:00,19:00\n\nCy,grip,7:00,7pm") == """
    ERROR line 2: the rate book has no classification "chef"
    ERROR line 4: a time has to be HH:MM
    REFUSED 2 lines have mistakes

    """
  expect answer_to("Ana,grip,7:00,19:00\nAna,grip,7:00,19:00")
    == "ERROR line 2: this name is already on the report\nREFUSED 1 line has a mistake\n"
}

test "a module that fails for a while changes nothing, and one that's down prices nobody" {
  failures = each(1, 9, 10)
  sim.allow_panics(failures)
  RateBooks.quote.answer_next(:ok(Quote { minimum_meal: 30, cents: [750, 1000, 1250] }))
  for _ in 0..failures {
    RateBooks.quote.answer_next(:ok(Quote { minimum_meal: 30, cents: [-1] }))
  }

  down = "REFUSED the pricing module keeps failing, so try again later\n"
  expect answer_to(three_people) == if failures < 10 { their_answer } else { down }
}
