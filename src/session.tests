import ./report

// Sends the chunks and then ends the input. Describes each event, a report by its crew's names.
fn events_from(chunks: [[u8]]) -> List<Text> {
  var session = Session.new(), events = List<Text>()
  for at in 0..=chunks.size {
    if at < chunks.size { session.receive(chunks[at]) } else { session.end_input() }
    while session.next() is some(event) {
      match event {
        :report(whole) => events.push(whole.lines.map(line => describe(line)).join(" "))
        :broken(reason) => return events + [reason]
        :finished => return events + ["finished"]
      }
    }
  }

  panic("a session has to end when its input does")
}

fn describe(line: report.Line) -> Text {
  "{line.number}:{if line.entry is :member(member) { member.name[..] } else { "bad" }}"
}

test "reports are the same however their bytes are split" {
  input = "\u{feff}Zoë,grip,7:00,9:00\r\n\r\nend\r\nEND\r\nZoë,grip,7:00,9:00\n END \nEND".bytes
  expect events_from(input.chunks(each(1..=input.size)).list())
    == ["1:Zoë 3:bad", "1:Zoë", "", "finished"]
}

test "a report that's cut off isn't priced" {
  expect events_from([each("Ana,grip,7:00,9:00\n", "Ana,gr", "Ana,grip,7:00,9:00\nEN").bytes])
    == ["the report has no END line"]
  expect events_from([each("", "\n \n").bytes]) == ["finished"]
}

test "a line may have 1024 bytes, with its ending" {
  expect events_from(["{"x".repeat(1023)}\nEND\n".bytes]) == ["1:bad", "finished"]
  expect events_from(["\n{"x".repeat(1024)}\nEND\n".bytes]) == ["line 2 is longer than 1024 bytes"]
}

test "a line that never ends is refused without waiting for the rest" {
  var session = Session.new()
  session.receive("x".repeat(2000))
  expect session.next() is some(:broken(_))
}

test "a report may have 5000 lines" {
  expect events_from(["{"\n".repeat(5000)}END\n".bytes]) == ["", "finished"]
  expect events_from(["{"\n".repeat(5001)}END\n".bytes]) == ["the report is longer than 5000 lines"]
}
