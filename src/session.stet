// Cuts one connection's bytes into reports, however they were split on the way.

import streams
import ./report { Report }

// Far more than any crew needs. They bound the memory that a connection can hold.
const max_line_bytes = 1024
const max_report_lines = 5000

// After a broken report there's no telling where the next begins, so it's a session's last event.
pub type Event = report(Report) | broken(reason: Text) | finished

pub unique type Session {
  unread: List<u8> = [],
  has_input_ended: Bool = false,
  lines: streams.LineReader = streams.LineReader.new_fail_fast(max_line_bytes),
  draft: Report = Report.new(),
}

pub fn Session.new() -> Session { Session {} }

pub fn Session.receive(edit self, bytes: [u8]) { @unread.extend(bytes) }

pub fn Session.end_input(edit self) { @has_input_ended = true }

// Returns none if it needs more input.
pub fn Session.next(edit self) -> Event? {
  loop {
    has_line = @lines.next_from_buffer(edit @unread, @has_input_ended) catch _ {
      return :broken("line {@draft.line_count + 1} is longer than {max_line_bytes} bytes")
    }

    if not has_line { break }

    // A spreadsheet's export may begin with a byte-order mark.
    line = @lines.line().strip_prefix("\u{feff}") else @lines.line()
    if line.trim() == "END" { return :report(replace(edit @draft, Report.new())) }
    if @draft.line_count == max_report_lines {
      return :broken("the report is longer than {max_report_lines} lines")
    }

    @draft.add_line(line)
  }

  if not @has_input_ended { return none }

  // Without its END, a report may have lost some of its crew on the way.
  if @draft.lines.is_empty() { :finished } else { :broken("the report has no END line") }
}
