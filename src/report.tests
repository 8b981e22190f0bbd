test "a line gives the name, the classification and the times" {
  expect parse_member(" Zoë Park ,camera operator,7:05, 12:00,12:30,\t18:00, 18:00 , 25:30")
    == CrewMember {
      name: "Zoë Park",
      classification: "camera operator",
      shift: Shift {
        call: 425,
        meals: [Meal { start: 720, end: 750 }, Meal { start: 1080, end: 1080 }],
        wrap: 1530,
      },
    }

  expect parse_member("a,b,00:00,99:59").shift == Shift { call: 0, meals: [], wrap: 5999 }
}

test "every time reads back as it's written" {
  for time in 0..6000 { expect parse_time(format_time(time)) == Minute(time) }
  expect format_time(425) == "07:05"
}

test "a malformed line is refused with its reason" {
  expect parse_member(
    each("Ana", "Ana,grip,7:00", " ,grip,7:00,9:00", "Ana,,7:00,9:00")
  ) fails :too_few_fields
  time = each("", "7", "0700", ":00", "7:0", "7:60", "100:00", "-1:00", "7:+1", "7:00pm", "7:00:00")
  expect parse_member("Ana,grip,0:00,{time}") fails :bad_time
  expect parse_member("Ana,grip,7:00,12:00,19:00") fails :unpaired_meal
  expect parse_member([0xff]) fails :not_text
  expect parse_member("A{each("\r", "\0", "\u{1b}", "\u{202e}")}na,grip,7:00,9:00") fails :not_text
}

test "times have to be in order" {
  times = each(
    "19:00,01:30",
    "7:00,6:30,7:30,19:00",
    "7:00,12:30,12:00,19:00",
    "7:00,18:45,19:15,19:00",
    "7:00,12:00,13:00,12:30,13:30,19:00",
  )
  expect parse_member("Ana,grip,{times}") fails :out_of_order
}

test "blank lines are counted and skipped, and a name can't come twice" {
  var report = Report.new()
  for line in ["", "Ana,grip,7:00,9:00", " ", "ANA,gaffer,9:00,10:00"] { report.add_line(line) }
  expect report.lines.map(line => line.number) == [2, 4]
  expect report.lines[0].entry is :member(_)
  expect report.lines[1].entry == :bad(:repeated_name)
}

// The claims compare names by the same library call as the code, so they can't check that call.
test "a name is the same whatever its case, padding or way of typing an accent" {
  (second, is_repeat) = each(
    ("ZOË", true),
    ("Zoe\u{308}", true),
    ("\u{a0}Zoë\u{3000}", true),
    ("Zoe", false),
    ("Zoë 2", false),
  )

  var report = Report.new()
  for name in ["Zoë", second] { report.add_line("{name},grip,7:00,9:00") }
  expect (report.lines[1].entry == :bad(:repeated_name)) == is_repeat
}

test "any times make a shift just when they pair up and are in order" (times: List<Minute>) {
  for written in [times, times.sorted()] {
    line = "Ana,grip,{written.map(time => format_time(time)).join(",")}"
    if written.size >= 2 and written.size % 2 == 0 and written.is_sorted() {
      shift = parse_member(line).shift
      var read_back: List<Minute> = [shift.call]
      for meal in shift.meals { read_back.extend([meal.start, meal.end]) }
      expect read_back + [shift.wrap] == written
    } else {
      expect parse_member(line) fails _
    }
  }
}

test "no line can cause a panic" (junk: List<u8>) {
  var report = Report.new()
  for start in ["", "Ana,grip,", "Ana,grip,7:00,9"] { report.add_line(concat([start, junk])) }
  expect report.line_count == 3
}
