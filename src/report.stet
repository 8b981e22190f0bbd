// Reads a wrap report, a line at a time. A crew member's line is
//
//     NAME, CLASSIFICATION, CALL, [MEAL START, MEAL END, ...] WRAP

import unicode
import ./penalties { Meal, Minute, Shift }

pub data CrewMember { name: Text, classification: Text, shift: Shift }

pub table Problem | message: Str {
  not_text        | "the line isn't plain UTF-8 text"
  too_few_fields  | "expected a name, a classification, a call time and a wrap time"
  bad_time        | "a time has to be HH:MM"
  unpaired_meal   | "each meal needs a start and an end"
  out_of_order    | "the times go backwards (write 01:30 after midnight as 25:30)"
  repeated_name   | "this name is already on the report"
}

// Hours go on past 23, as a film set counts them. Guessing that a smaller time meant the next day
// would turn a typo into a day's worth of penalties.
fn parse_time(text: Str) -> Minute? {
  (hours_text, some(minutes_text)) = text.cut(':') else return none
  if hours_text.size > 2 or minutes_text.size != 2 { return none }
  hours = try hours_text.parse_digits(10)
  minutes = try minutes_text.parse_digits(10)
  if minutes >= 60 { return none }
  Minute(hours * 60 + minutes)
}

pub fn format_time(time: Minute) -> Text {
  claim result == time_text(time)

  "{(time / 60).zero_pad(2)}:{(time % 60).zero_pad(2)}"
}

fn shift_of(times: [Minute]) -> Shift {
  require times.size >= 2

  if times.size % 2 != 0 { fail Problem.unpaired_meal }
  if not times.is_sorted() { fail Problem.out_of_order }
  meals =
    List.filled_by(times.size / 2 - 1, i => Meal { start: times[2 * i + 1], end: times[2 * i + 2] })
  Shift { call: times[0], meals, wrap: times[times.size - 1] }
}

fn parse_member(line: [u8]) -> CrewMember {
  text = line.utf8() else fail Problem.not_text
  fields = text.split(',').map(field => unicode.trim(field))

  // The answer repeats the name, which mustn't be able to hide or forge a part of it.
  if fields.any(field => field.chars.any(c => c.is_unsafe_to_print())) { fail Problem.not_text }
  if fields.size < 4 or fields[0].is_empty() or fields[1].is_empty() { fail Problem.too_few_fields }

  var times = List<Minute>()
  for field in fields[2..] { times.push(parse_time(field) else fail Problem.bad_time) }
  CrewMember { name: fields[0], classification: fields[1], shift: shift_of(times) }
}

pub type Entry = member(CrewMember) | bad(Problem)

// A line of the report that isn't blank. `number` counts from the report's first line.
pub data Line { number: Int, entry: Entry }

pub type Report {
  pub readonly lines: List<Line> = [],
  pub readonly line_count: Int = 0,  // This includes blank lines.
  name_keys: Set<Text> = Set(),
}

pub fn Report.new() -> Report { Report {} }

pub fn Report.add_line(edit self, line: [u8]) {
  @line_count += 1
  if line.trim().is_empty() { return }
  entry = @read_entry(line)
  @lines.push(Line { number: @line_count, entry })
}

fn Report.read_entry(edit self, line: [u8]) -> Entry {
  member = parse_member(line) catch problem { return :bad(problem) }
  if @name_keys.add(unicode.name_key(member.name)) { :member(member) } else { :bad(:repeated_name) }
}

// The rest of this file is the format as README.md and NOTES.md give it, for the claims to use.

pub spec fn time_text(time: Minute) -> [u8] {
  zero_padded(time / 60, 2) + ":" + zero_padded(time % 60, 2)
}
