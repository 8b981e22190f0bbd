// Reads a wrap report, a line at a time. A crew member's line is
//
//     NAME, CLASSIFICATION, CALL, [MEAL START, MEAL END, ...] WRAP

import unicode
import ./penalties { Meal, Minute, Shift }

pub data CrewMember { name: Text, classification: Text, shift: Shift }

pub table Problem | message: Str {
  not_text        | "the line isn't plain UTF-8 text"
  too_few_fields  | "expected a name, a classification, a call time and a wrap time"
  bad_time        | "a time has to be HH:MM"
  unpaired_meal   | "each meal needs a start and an end"
  out_of_order    | "the times go backwards (write 01:30 after midnight as 25:30)"
  repeated_name   | "this name is already on the report"
}

// Hours go on past 23, as a film set counts them. Guessing that a smaller time meant the next day
// would turn a typo into a day's worth of penalties.
fn parse_time(text: Str) -> Minute? {
  claim (result is not none) == is_time(text)
  claim if result is some(time) { time == minutes_in(text) }

  (hours_text, some(minutes_text)) = text.cut(':') else return none
  if hours_text.size > 2 or minutes_text.size != 2 { return none }
  hours = try hours_text.parse_digits(10)
  minutes = try minutes_text.parse_digits(10)
  if minutes >= 60 { return none }
  Minute(hours * 60 + minutes)
}

pub fn format_time(time: Minute) -> Text {
  claim result == time_text(time)

  "{(time / 60).zero_pad(2)}:{(time % 60).zero_pad(2)}"
}

fn shift_of(times: [Minute]) -> Shift {
  require times.size >= 2

  claim if succeeds { has_times(result, times) }
  claim succeeds == (times.size % 2 == 0 and times.is_sorted())

  if times.size % 2 != 0 { fail Problem.unpaired_meal }
  if not times.is_sorted() { fail Problem.out_of_order }
  meals =
    List.filled_by(times.size / 2 - 1, i => Meal { start: times[2 * i + 1], end: times[2 * i + 2] })
  Shift { call: times[0], meals, wrap: times[times.size - 1] }
}

fn parse_member(line: [u8]) -> CrewMember {
  claim succeeds == is_crew_line(line)
  claim if succeeds { is_read_from(result, line) }
  claim never panics  // A panic would end the server, for every coordinator.

  text = line.utf8() else fail Problem.not_text
  fields = text.split(',').map(field => unicode.trim(field))
  prove fields == fields_in(text)

  // The answer repeats the name, which mustn't be able to hide or forge a part of it.
  if fields.any(field => field.chars.any(c => c.is_unsafe_to_print())) { fail Problem.not_text }
  if fields.size < 4 or fields[0].is_empty() or fields[1].is_empty() { fail Problem.too_few_fields }

  var times = List<Minute>()
  for done, field in fields[2..] {
    invariant times.size == done
    invariant every i in 2..done + 2 {
      is_time(fields[i]) and times[i - 2] == minutes_in(fields[i])
    }

    times.push(parse_time(field) else fail Problem.bad_time)
  }

  CrewMember { name: fields[0], classification: fields[1], shift: shift_of(times) }
}

pub type Entry = member(CrewMember) | bad(Problem)

// A line of the report that isn't blank. `number` counts from the report's first line.
pub data Line { number: Int, entry: Entry }

pub type Report {
  pub readonly lines: List<Line> = [],
  pub readonly line_count: Int = 0,  // This includes blank lines.
  name_keys: Set<Text> = Set(),
}
  // Nobody is on a report twice.
  claim every later, line in @lines {
    if line.entry is :member(member) {
      not has_name(@lines[..later], unicode.name_key(member.name))
    }
  }

  claim every key: Text { @name_keys.has(key) == has_name(@lines, key) }

pub fn Report.new() -> Report {
  claim result.lines.is_empty() and result.line_count == 0

  Report {}
}

pub fn Report.add_line(edit self, line: [u8]) {
  spec earlier = old @lines
  claim @line_count == old @line_count + 1
  claim if line.trim().is_empty() {
    @lines == earlier
  } else {
    @lines.last() is some(added)
      and @lines == earlier + [added]
      and added.number == @line_count
      and is_entry_for(added.entry, line, earlier)
  }

  @line_count += 1
  if line.trim().is_empty() { return }
  entry = read_entry(line, edit @name_keys)
  @lines.push(Line { number: @line_count, entry })
}

fn read_entry(line: [u8], edit name_keys: Set<Text>) -> Entry {
  member = parse_member(line) catch problem { return :bad(problem) }
  if name_keys.add(unicode.name_key(member.name)) { :member(member) } else { :bad(:repeated_name) }
}

// The rest of this file is the format as README.md and NOTES.md give it, for the claims to use.

pub spec fn time_text(time: Minute) -> [u8] {
  zero_padded(time / 60, 2) + ":" + zero_padded(time % 60, 2)
}

// H:MM or HH:MM.
spec fn is_time(text: [u8]) -> Bool {
  4 <= text.size <= 5 and text[text.size - 2] <= '5' and every i, c in text {
    if i == text.size - 3 { c == ':' } else { '0' <= c <= '9' }
  }
}

spec fn minutes_in(time: [u8]) -> Int {
  if time.size < 3 { return 0 }
  60 * value_of_digits(time[..time.size - 3], 10) + value_of_digits(time[time.size - 2..], 10)
}

// The times are the call, then each meal's start and end, and then the wrap.
spec fn has_times(shift: Shift, times: [Int]) -> Bool {
  times.size == 2 * shift.meals.size + 2
    and shift.call == times[0]
    and shift.wrap == times[times.size - 1]
    and every i, meal in shift.meals {
      meal.start == times[2 * i + 1] and meal.end == times[2 * i + 2]
    }
}

spec fn fields_in(text: Str) -> [Str] { text.split(',').list().map(field => unicode.trim(field)) }

spec fn is_crew_line(line: [u8]) -> Bool {
  text = line.utf8() else return false
  fields = fields_in(text)
  fields.size >= 4
    and fields.size % 2 == 0
    and fields[0] != ""
    and fields[1] != ""
    and (every field in fields {
      every c in field.chars { not c.is_unsafe_to_print() }
    })
    and (every i in 2..fields.size { is_time(fields[i]) })
    and every i in 3..fields.size { minutes_in(fields[i - 1]) <= minutes_in(fields[i]) }
}

spec fn is_read_from(member: CrewMember, line: [u8]) -> Bool {
  text = line.utf8() else return false
  fields = fields_in(text)
  fields.size >= 4
    and member.name == fields[0]
    and member.classification == fields[1]
    and has_times(member.shift, fields[2..].map(field => minutes_in(field)))
}

spec fn has_name(lines: [Line], key: Str) -> Bool {
  any line in lines {
    line.entry is :member(member) and unicode.name_key(member.name) == key
  }
}

// A well-formed line is refused only if one of the earlier lines has the same name.
spec fn is_entry_for(entry: Entry, line: [u8], earlier: [Line]) -> Bool {
  if entry is :member(member) { return is_crew_line(line) and is_read_from(member, line) }
  not is_crew_line(line)
    or line.utf8() is some(text) and has_name(earlier, unicode.name_key(fields_in(text)[0]))
}

// A time in an answer means what it would in a report.
pub proof fn time_reads_back(time: Minute) {
  claim is_time(time_text(time)) and minutes_in(time_text(time)) == time
}
