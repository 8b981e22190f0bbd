// These tests run the real main and the real C module, on a simulated network and clock.
import decimal
import tasks
import server/scenarios {
  CommandResult, close, program_is_running, run_command, send_sigterm, wait, write_bytes,
}

const rates = "minimum_meal 30\nclass grip: 750 1000 1250\nclass extra: 5\n"

fn with_server(scene: fn()) {
  scenarios.run(
    main,
    settings: ["rates.txt", "--listen", "127.0.0.1:8090"],
    files: [("rates.txt", rates)],
    scene,
  )
}

// Sends text on the named connection, which stays open, and returns what arrives within a second.
fn send(connection: Str, text: Str) -> Text {
  write_bytes(connection, text, 1s).bytes().utf8_lossy()
}

fn report_for(name: Str) -> Text { "{name}, grip, 07:00, 13:30\nEND\n" }

fn answer_for(name: Str) -> Text {
  "CREW {name}, grip, 2, 17.50, 13:00 7.50, 13:30 10.00\nTOTAL 17.50\n"
}

test "a connection's reports are answered in order, even after a refusal" with scenarios {
  with_server(() => {
    expect send("a", report_for("Ana") + "Bo,grip,7:00,7pm\nEND\n" + report_for("Ana"))
      == answer_for("Ana")
        + "ERROR line 1: a time has to be HH:MM\nREFUSED 1 line has a mistake\n"
        + answer_for("Ana")
  })
}

test "coordinators who send at once each get their own answer" with scenarios {
  with_server(() => {
    answers = simulate(only: [], () => tasks.map_index(4, i => {
      send("office-{i}", "Crew {i}, grip, 07:") + send("office-{i}", "00, 13:30\nEND\n")
    }))

    expect answers == List.filled_by(4, i => answer_for("Crew {i}"))
  })
}

// What may follow the name on a line. The answer is the rest of a CREW line, or an error's message.
table Work | line: Str                     | answer: Str                                  | cents: Int? {
  fed      | "grip,7:00,12:00,12:30,18:00" | "grip, 0, 0.00"                              | 0
  snacked  | "grip,7:00,12:00,12:29,13:00" | "grip, 1, 7.50, 13:00 7.50"                  | 750
  extra    | "extra,18:00,24:00"           | "extra, 1, 0.05, 24:00 0.05"                 | 5
  chef     | "chef,7:00,9:00"              | `the rate book has no classification "chef"` | none
}

type Name = ana | bo | cy
type Office = east | west | north

// The answer to a report, straight from README.md and NOTES.md. A blank line is none.
fn plain_answer(lines: [(Name, Work)?]) -> Text {
  var crew = "", errors = List<Text>(), total = 0, seen = List<Name>()
  for i, line in lines {
    (name, work) = line else continue
    if seen.has(name) {
      errors.push("ERROR line {i + 1}: this name is already on the report\n")
    } else if work.cents is some(cents) {
      crew.add("CREW {name.name}, {work.answer}\n")
      total += cents
    } else {
      errors.push("ERROR line {i + 1}: {work.answer}\n")
    }

    seen.push(name)
  }

  match errors.size {
    0 => "{crew}TOTAL {decimal.text(total, 2)}\n"
    1 => "{errors[0]}REFUSED 1 line has a mistake\n"
    else => "{errors.join("")}REFUSED {errors.size} lines have mistakes\n"
  }
}

// A coordinator types lines, and sends them in pieces of any size.
type Step = type_line((Name, Work)?) | type_end | send_bytes(u8) | hang_up
type Steps = List<(Office, Step)> where it.size <= 60

data Desk {
  draft: List<(Name, Work)?> = [],
  unsent: Text = "",
  expected: Text = "",
  received: Text = "",
}

fn Desk.send_bytes(edit self, office: Office, count: Int) {
  @received.add(send(office.name, @unsent[..count]))
  @unsent = @unsent[count..]
}

test "however coordinators take turns, each gets just their own answers" (steps: Steps)
    with scenarios {
  with_server(() => {
    var desks = List.filled(Office.all.size, Desk {})
    endings = Office.all.flat_map(office => [(office, Step.type_end), (office, Step.hang_up)])
    for (office, step) in steps + endings {
      edit desk = desks[Int(office)]
      match step {
        :type_line(line) => {
          desk.draft.push(line)
          desk.unsent.add(
            if line is some((name, work)) { "{name.name},{work.line}\n" } else { "\n" }
          )
        }
        :type_end => {
          desk.expected.add(plain_answer(replace(edit desk.draft, [])))
          desk.unsent.add("END\n")
        }
        :send_bytes(count) => desk.send_bytes(office, min(Int(count), desk.unsent.size))
        :hang_up => {
          desk.send_bytes(office, desk.unsent.size)
          expect desk.received == desk.expected
          close(office.name)
          desk = Desk {}
        }
      }
    }
  })
}

test "a report that's abandoned leaves nothing behind" with scenarios {
  with_server(() => {
    expect send("a", "Ana, grip, 07:00, 23:00\nBo, gr") == ""
    expect send("b", report_for("Ana")) == answer_for("Ana")
    close("a")
    expect send("a", report_for("Ana")) == answer_for("Ana")
  })
}

test "a line that's too long ends only its own connection" with scenarios {
  with_server(() => {
    expect send("b", "Bo, grip, ") == ""
    reply = write_bytes("a", report_for("Ana") + "x".repeat(2000) + "\nEND\n", 1s)
    expect reply.bytes().utf8_lossy()
      == answer_for("Ana") + "REFUSED line 1 is longer than 1024 bytes\n"
    expect reply.is_closed()
    expect send("b", "07:00, 13:30\nEND\n") == answer_for("Bo")
  })
}

test "a connection is closed after ten silent minutes" with scenarios {
  with_server(() => {
    expect send("a", "Ana") == ""
    wait(9m)
    expect not write_bytes("a", "", 1s).is_closed()
    wait(1m)
    expect write_bytes("a", "", 1s).is_closed()
  })
}

// Its answer is about 240 KB, which is more than a connection holds.
fn long_report() -> Text {
  List.filled_by(100, i => "Crew {i}, grip, 00:00, 99:59\n").join("") + "END\n"
}

fn send_without_reading(connection: Str, text: Str) {
  expect write_bytes(connection, text, 0s).bytes().is_empty()
}

test "a connection is closed after a minute of not reading its answer" with scenarios {
  with_server(() => {
    reports = each(1, 3)  // With several, the server has stopped reading too.
    whole = send("prompt", long_report()).repeat(reports)
    for connection in ["slow", "stalled"] {
      send_without_reading(connection, long_report().repeat(reports))
    }

    wait(58s)
    var received = List<u8>()
    while received.size < whole.size {  // A read ends when the server pauses to price a report.
      slow = write_bytes("slow", "", 1s)
      expect not slow.bytes().is_empty() and not slow.is_closed()
      received.extend(slow.bytes())
    }

    expect received == whole

    wait(3s)
    stalled = write_bytes("stalled", "", 1s)
    expect stalled.is_closed()
    expect whole.bytes.starts_with(stalled.bytes()) and not stalled.bytes().contains("TOTAL")
    for connection in ["prompt", "slow"] {
      expect send(connection, report_for("Ana")) == answer_for("Ana")
    }
  })
}

test "a coordinator who hangs up without reading disturbs nobody" with scenarios {
  with_server(() => {
    expect send("b", "Bo, grip, ") == ""
    send_without_reading("a", long_report().repeat(3))
    wait(each(0s, 1s))
    close("a")
    expect send("b", "07:00, 13:30\nEND\n") == answer_for("Bo")
    expect send("a", report_for("Ana")) == answer_for("Ana")
  })
}

test "128 coordinators are served at once, and the next waits for a place" with scenarios {
  with_server(() => {
    for i in 0..128 {
      expect send("office-{i}", report_for("Ana")) == answer_for("Ana")
    }

    expect send("late", report_for("Bo")) == ""
    close("office-7")
    expect send("late", "") == answer_for("Bo")
  })
}

test "a signal stops the server at once, even with an answer unread" with scenarios {
  with_server(() => {
    send_without_reading("a", long_report())
    wait(1s)
    expect program_is_running()
    signaled_at = Clock.monotonic()
    send_sigterm()  // This waits for it to exit.
    expect Clock.monotonic() - signaled_at < 1s and not program_is_running()
  })
}

test "the server doesn't start without a good rate book" with scenarios {
  scenarios.run(main, autostart: false, files: [("bad.txt", "class grip: 2 1")], () => {
    expect run_command("bad.txt --listen 127.0.0.1:8090") == CommandResult {
      exit_code: 2,
      stderr: "meal-penalties: bad rate book: line 1: a step is less than the one before it\n",
    }

    expect run_command("lost.txt --listen 127.0.0.1:8090") == CommandResult {
      exit_code: 2,
      stderr: "meal-penalties: \"lost.txt\": no such file or folder\n",
    }
  })
}
