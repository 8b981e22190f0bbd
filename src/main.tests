// These tests run the real main and the real C module, on a simulated network and clock.
import tasks
import server/scenarios {
  CommandResult, close, program_is_running, run_command, send_sigterm, wait, write_bytes,
}

const rates = "minimum_meal 30\nclass grip: 750 1000 1250\n"

fn with_server(scene: fn()) {
  scenarios.run(
    main,
    settings: ["rates.txt", "--listen", "127.0.0.1:8090"],
    files: [("rates.txt", rates)],
    scene,
  )
}

// Sends text on the named connection, which stays open, and returns what arrives within a second.
fn send(connection: Str, text: Str) -> Text {
  write_bytes(connection, text, 1s).bytes().utf8_lossy()
}

fn report_for(name: Str) -> Text { "{name}, grip, 07:00, 13:30\nEND\n" }

fn answer_for(name: Str) -> Text {
  "CREW {name}, grip, 2, 17.50, 13:00 7.50, 13:30 10.00\nTOTAL 17.50\n"
}

test "a connection's reports are answered in order, even after a refusal" with scenarios {
  with_server(() => {
    expect send("a", report_for("Ana") + "Bo,grip,7:00,7pm\nEND\n" + report_for("Ana"))
      == answer_for("Ana")
        + "ERROR line 1: a time has to be HH:MM\nREFUSED 1 line has a mistake\n"
        + answer_for("Ana")
  })
}

test "coordinators who send at once each get their own answer" with scenarios {
  with_server(() => {
    answers = simulate(only: [], () => tasks.map_index(4, i => {
      send("office-{i}", "Crew {i}, grip, 07:") + send("office-{i}", "00, 13:30\nEND\n")
    }))

    expect answers == List.filled_by(4, i => answer_for("Crew {i}"))
  })
}

test "a report that's abandoned leaves nothing behind" with scenarios {
  with_server(() => {
    expect send("a", "Ana, grip, 07:00, 23:00\nBo, gr") == ""
    expect send("b", report_for("Ana")) == answer_for("Ana")
    close("a")
    expect send("a", report_for("Ana")) == answer_for("Ana")
  })
}

test "a line that's too long ends only its own connection" with scenarios {
  with_server(() => {
    expect send("b", "Bo, grip, ") == ""
    reply = write_bytes("a", report_for("Ana") + "x".repeat(2000) + "\nEND\n", 1s)
    expect reply.bytes().utf8_lossy()
      == answer_for("Ana") + "REFUSED line 1 is longer than 1024 bytes\n"
    expect reply.is_closed()
    expect send("b", "07:00, 13:30\nEND\n") == answer_for("Bo")
  })
}

test "a connection is closed after ten silent minutes" with scenarios {
  with_server(() => {
    expect send("a", "Ana") == ""
    wait(9m)
    expect not write_bytes("a", "", 1s).is_closed()
    wait(1m)
    expect write_bytes("a", "", 1s).is_closed()
  })
}

// Its answer is about 240 KB, which is more than a connection holds.
fn long_report() -> Text {
  List.filled_by(100, i => "Crew {i}, grip, 00:00, 99:59\n").join("") + "END\n"
}

fn send_without_reading(connection: Str, text: Str) {
  expect write_bytes(connection, text, 0s).bytes().is_empty()
}

test "a connection is closed after a minute of not reading its answer" with scenarios {
  with_server(() => {
    reports = each(1, 3)  // With several, the server has stopped reading too.
    whole = send("prompt", long_report()).repeat(reports)
    for connection in ["slow", "stalled"] {
      send_without_reading(connection, long_report().repeat(reports))
    }

    wait(58s)
    slow = write_bytes("slow", "", 1s)
    expect slow.bytes() == whole and not slow.is_closed()

    wait(3s)
    stalled = write_bytes("stalled", "", 1s)
    expect stalled.is_closed()
    expect whole.bytes.starts_with(stalled.bytes()) and not stalled.bytes().contains("TOTAL")
    for connection in ["prompt", "slow"] {
      expect send(connection, report_for("Ana")) == answer_for("Ana")
    }
  })
}

test "a coordinator who hangs up without reading disturbs nobody" with scenarios {
  with_server(() => {
    expect send("b", "Bo, grip, ") == ""
    send_without_reading("a", long_report().repeat(3))
    wait(each(0s, 1s))
    close("a")
    expect send("b", "07:00, 13:30\nEND\n") == answer_for("Bo")
    expect send("a", report_for("Ana")) == answer_for("Ana")
  })
}

test "128 coordinators are served at once, and the next waits for a place" with scenarios {
  with_server(() => {
    for i in 0..128 {
      expect send("office-{i}", report_for("Ana")) == answer_for("Ana")
    }

    expect send("late", report_for("Bo")) == ""
    close("office-7")
    expect send("late", "") == answer_for("Bo")
  })
}

test "a signal stops the server at once, even with an answer unread" with scenarios {
  with_server(() => {
    send_without_reading("a", long_report())
    wait(1s)
    expect program_is_running()
    signaled_at = Clock.monotonic()
    send_sigterm()  // This waits for it to exit.
    expect Clock.monotonic() - signaled_at < 1s and not program_is_running()
  })
}

test "the server doesn't start without a good rate book" with scenarios {
  scenarios.run(main, autostart: false, files: [("bad.txt", "class grip: 2 1")], () => {
    expect run_command("bad.txt --listen 127.0.0.1:8090") == CommandResult {
      exit_code: 2,
      stderr: "meal-penalties: bad rate book: line 1: a step is less than the one before it\n",
    }

    expect run_command("lost.txt --listen 127.0.0.1:8090") == CommandResult {
      exit_code: 2,
      stderr: "meal-penalties: \"lost.txt\": no such file or folder\n",
    }
  })
}
