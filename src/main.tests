// These tests run the real main on a simulated network, disk and clock.
import tasks
import server/scenarios {
  checkpoint, kill, power_loss, send_sigterm, set_disk_fault, start, write_bytes,
}

with scenarios

fn with_server(scenario: fn()) {
  scenarios.run(main, settings: ["--listen", "127.0.0.1:8090"], scenario)
}

// Sends lines on the named connection, which stays open. Returns what comes back, which is empty
// if nothing does.
fn send(connection: Str, lines: Str) -> Text {
  write_bytes(connection, "{lines}\n", 10s).bytes().utf8_lossy().trim_end()
}

// ## Recording

test "a run is recorded once, and its ID can't be reused for another timing" {
  with_server(() => {
    expect send("lab", "RUN ada parse 7 a 1000") == "OK recorded"
    expect send("lab", "RUN ada parse 7 a 1000") == "OK duplicate"
    expect send("lab", "RUN ada parse 7 a 1001") == "ERR conflict"
    expect send("lab", "RUN ada parse 7 b 1000") == "OK recorded"
    expect send("lab", "RUN ada parse 8 a 1000") == "OK recorded"
    expect send("lab", "RUN ada link 7 a 1000") == "OK recorded"
    expect send("lab", "RUN bob parse 7 a 1000\r") == "OK recorded"
  })
}

test "a bad run doesn't end the stream" {
  with_server(() => {
    expect send("lab", "RUN ada parse 7 a 0\nRUN ada parse 7 a 5") == "ERR timing\nOK recorded"
  })
}

test "each line of a stream gets its own reply in order, wherever the stream is split" {
  with_server(() => {
    stream = "RUN m b 1 a 5\nRUN m b 1 a 5\r\nRUN m b 1 a 6\nRUN m b x a 5\nRUN m b 2 a 77\n"
      + "MEDIANS m b\nRUN m b 3 a 5\n"
    at = each(1..stream.size)
    replies =
      [stream[..at], stream[at..]].map(part => write_bytes("lab", part, 1s).bytes().utf8_lossy())
    expect replies.join("")
      == "OK recorded\nOK duplicate\nERR conflict\nERR revision\nOK recorded\n"
        + "OK 2\n1 5 1\n2 77 1\nOK recorded\n"
  })
}

// A program that prints its runs into a pipe sends them in blocks, which end anywhere.
test "a machine may be silent for nearly six hours, even in the middle of a line" {
  with_server(() => {
    stream = "RUN m b 1 a 5\nRUN m b 2 a 77\n"
    at = each(0..stream.size)
    early = write_bytes("lab", stream[..at], 1s).bytes().utf8_lossy()
    _ = tasks.sleep(6h - 1m)
    late = write_bytes("lab", stream[at..], 1s).bytes().utf8_lossy()
    expect early + late == "OK recorded\nOK recorded\n"
  })
}

test "a line that isn't a command closes the connection, and the lines after it aren't run" {
  with_server(() => {
    (line, expected) = each(("HELLO", "ERR unknown\n"), ("x".repeat(2_000), "ERR too_long\n"))
    reply = write_bytes("stranger", "{line}\nRUN ada parse 7 a 5\n", 1s)
    expect reply.bytes() == expected
    expect reply.is_closed()
    expect send("lab", "RUN ada parse 7 a 5") == "OK recorded"
  })
}

test "when several clients send the same run at once, it's recorded once" {
  with_server(() => {
    replies = simulate(only: [], () => {
      tasks.map_index(3, i => send("lab-{i}", "RUN ada parse 7 a 1000"))
    })

    expect replies.sorted() == ["OK duplicate", "OK duplicate", "OK recorded"]
  })
}

// ## Reading

test "each machine has its own medians, in revision order" {
  with_server(() => {
    _ = send("ada", "RUN ada parse 10 a 900\nRUN ada parse 9 a 50\nRUN ada parse 10 b 100")
    _ = send("ada", "RUN ada parse 10 c 102\nRUN ada parse 10 a 900\nRUN ada parse2 9 a 1")
    _ = send("ada2", "RUN ada2 parse 9 a 70")
    expect send("engineer", "MEDIANS ada parse") == "OK 2\n9 50 1\n10 102 3"
    expect send("engineer", "MEDIANS ada2 parse") == "OK 1\n9 70 1"
    expect send("engineer", "MEDIANS ada link") == "ERR missing"
  })
}

// Sends two runs of each of the revisions 10, 20, 30 and so on, newest first.
fn send_history(machine: Str, benchmark: Str, timings: [Int]) {
  for at, nanos in reverse timings {
    for id in ["a", "b"] {
      expect send(machine, "RUN {machine} {benchmark} {10 * (at + 1)} {id} {nanos}")
        == "OK recorded"
    }
  }
}

test "an engineer reads the benchmarks that shifted together" {
  with_server(() => {
    expect send("engineer", "SLOWDOWNS") == "OK 0"
    send_history("ada", "link", [500, 500, 500, 550, 550, 550])
    send_history("ada", "parse", [100, 101, 99, 120, 121, 119])
    send_history("ada", "lex", [80, 80, 80, 60, 60, 60])

    expect send("engineer", "SLOWDOWNS")
      == "OK 3\nGROUP ada 31..40 untested 35\nSTEP parse 31..40 100 120 +20.0%\nSTEP link 31..40 500 550 +10.0%"
    expect send("engineer", "SPEEDUPS ada")
      == "OK 2\nGROUP ada 31..40 untested 35\nSTEP lex 31..40 80 60 -25.0%"
    expect send("engineer", "SLOWDOWNS ad") == "ERR missing"
  })
}

test "an engineer reads one release's slowdowns, and carries on after a bad request" {
  with_server(() => {
    expect send("engineer", "SLOWDOWNS IN 9..1\nSPEEDUPS ada IN 5..\nSLOWDOWNS ada IN").lines()
      == ["ERR revision", "ERR revision", "ERR arguments"]
    send_history("IN", "parse", [100, 100, 100, 120, 120, 120, 180, 180, 180])

    expect send("engineer", "SLOWDOWNS IN").starts_with("OK 4\n")
    expect send("engineer", "SLOWDOWNS {each("", "IN")} IN 50..90")
      == "OK 2\nGROUP IN 61..70 untested 65\nSTEP parse 61..70 120 180 +50.0%"
  })
}

test "a machine that does as NEXT says finds the culprit" {
  with_server(() => {
    expect send("ada", "NEXT ada") == "ERR missing"
    send_history("ada", "link", [500, 500, 500, 550, 550, 550])
    send_history("ada", "parse", [100, 100, 100, 120, 120, 120])
    send_history("bob", "parse", [100, 100, 100, 100, 100, 100])
    expect send("bob", "NEXT bob") == "OK 0"
    expect send("ada", "NEXT ada") == "OK 2\nparse 35\nlink 35"

    for round in 0..6 {
      for line in send("ada", "NEXT ada").lines()[1..] {
        [benchmark, revision] = line.words().list() else panic("a line has two words")
        (good, bad) = if benchmark == "link" { (500, 550) } else { (100, 120) }
        nanos = if revision.to_int() is some(number) and number >= 37 { bad } else { good }
        expect send("ada", "RUN ada {benchmark} {revision} {round} {nanos}") == "OK recorded"
      }
    }

    expect send("ada", "NEXT ada") == "OK 0"
    expect send("engineer", "SLOWDOWNS").lines()[1] == "GROUP ada 37..37 settled"
  })
}

// ## Marks

test "marks are joined, split and kept through a restart, for a machine with no runs" {
  with_server(() => {
    for line in ["m 10..19", "m 20..25", "m 15 parse", "m 0..1000000000000 lex", "m 11"] {
      expect send("lab", "SKIP {line}") == "OK skipped"
    }

    expect send("lab", "UNSKIP m 12..15") == "OK unskipped"
    match each(0..3) {
      0 => send_sigterm()
      1 => kill()
      else => power_loss()
    }

    start([])

    expect send("engineer", "SKIPS m").lines()
      == ["OK 4", "10..11", "16..25", "0..1000000000000 lex", "15..15 parse"]
    for query in ["NEXT m", "SLOWDOWNS m", "SPEEDUPS m", "MEDIANS m parse", "SKIPS other"] {
      expect send("engineer", query) == "ERR missing"
    }

    expect send("engineer", "SLOWDOWNS") == "OK 0"
  })
}

test "a refused request marks nothing, and only a machine with runs has an empty listing" {
  with_server(() => {
    for line in ["SKIP m", "SKIP m 1 parse x"] { expect send("lab", line) == "ERR arguments" }
    for line in ["SKIP m 9..8", "SKIP m 5..", "UNSKIP m 0..1000000000001"] {
      expect send("lab", line) == "ERR revision"
    }

    expect send("lab", "UNSKIP m 5") == "OK unskipped"
    expect send("lab", "SKIPS m") == "ERR missing"
    expect send("lab", "RUN m parse 7 a 5\nSKIPS m") == "OK recorded\nOK 0"
  })
}

test "marks and runs take effect in the order sent, wherever the stream is split" {
  with_server(() => {
    stream = "RUN m b 1 a 5\nSKIP m 1..3\nRUN m b 2 a 5\nUNSKIP m 2\nSKIPS m\nSKIP m 2\nSKIPS m\n"
    at = each(1..stream.size)
    replies =
      [stream[..at], stream[at..]].map(part => write_bytes("lab", part, 1s).bytes().utf8_lossy())
    expect replies.join("")
      == "OK recorded\nOK skipped\nOK recorded\nOK unskipped\nOK 2\n1..1\n3..3\n"
        + "OK skipped\nOK 1\n1..3\n"
  })
}

test "when several clients change one machine's marks at once, no change is lost" {
  with_server(() => {
    expect send("lab", "SKIP m 10..20") == "OK skipped"
    lines = ["SKIP m 5..9", "UNSKIP m 12", "UNSKIP m 15..16", "SKIP m 18..30"]
    replies = simulate(only: [], () => tasks.map_index(4, i => send("lab-{i}", lines[i])))

    expect replies == ["OK skipped", "OK unskipped", "OK unskipped", "OK skipped"]
    expect send("lab", "SKIPS m") == "OK 3\n5..11\n13..14\n17..30"
  })
}

// ## Failures

test "a run that doesn't fit on the disk is refused, and can be sent again" {
  with_server(() => {
    expect send("lab", "RUN ada parse 6 a 1000") == "OK recorded"
    set_disk_fault(:full)
    expect send("lab", "RUN ada parse 7 a 1000\nRUN ada parse 8 a 1000") == "ERR full\nERR full"
    expect send("engineer", "MEDIANS ada parse") == "OK 1\n6 1000 1"
    set_disk_fault(:ok)
    expect send("lab", "RUN ada parse 7 a 1000") == "OK recorded"
  })
}

test "whatever fails, a confirmed run is kept" {
  with_server(() => {
    reply = simulate(() => send("lab", "RUN ada parse 7 a 1000"))

    power_loss()
    start([])
    retry = send("retry", "RUN ada parse 7 a 1000")
    expect retry == "OK duplicate" or (retry == "OK recorded" and reply != "OK recorded")
  })
}

test "whatever fails while clients race with conflicting batches, each confirmed run is kept" {
  with_server(() => {
    // They all use one ID at revision 7, each with another timing.
    batches = List.filled_by(3, i => "RUN ada parse 7 a {1000 + i}\nRUN ada parse {i} a {1000 + i}")
    replies = simulate(() => tasks.map_index(3, i => send("lab-{i}", batches[i])))

    power_loss()
    start([])
    saved = send("engineer", "MEDIANS ada parse")
    for i, reply in replies {
      for at, line in reply.lines() {
        if line.starts_with("OK") { expect saved.lines().has("{[7, i][at]} {1000 + i} 1") }
      }
    }
  })
}

test "a change of marks that doesn't fit on the disk is refused, and changes nothing" {
  with_server(() => {
    expect send("lab", "SKIP m 10..20") == "OK skipped"
    set_disk_fault(:full)
    expect send("lab", "SKIP m 30\nUNSKIP m 15\nSKIPS m") == "ERR full\nERR full\nOK 1\n10..20"
    set_disk_fault(:ok)
    expect send("lab", "UNSKIP m 15\nSKIPS m") == "OK unskipped\nOK 2\n10..14\n16..20"
  })
}

test "a change of marks that can't be synced isn't confirmed, and doesn't show" {
  with_server(() => {
    expect send("lab", "SKIP m 10..20") == "OK skipped"
    set_disk_fault(:error)
    expect send("lab", each("SKIP m 30", "UNSKIP m 15")) == "ERR down"
    expect send("engineer", "SKIPS m") == "OK 1\n10..20"
  })
}

// Whichever client comes second has nothing to change, but mustn't be answered before the first
// one's change is on disk.
test "whatever fails while two clients change the same marks, it's all or nothing, and kept if confirmed" {
  with_server(() => {
    (line, changed) =
      each(("SKIP m 15..30", "OK 1\n10..30"), ("UNSKIP m 15", "OK 2\n10..14\n16..20"))
    expect send("lab", "SKIP m 10..20") == "OK skipped"
    replies = simulate(() => tasks.map_index(2, i => send("lab-{i}", line)))

    power_loss()
    start([])
    saved = send("engineer", "SKIPS m")
    is_confirmed = replies.any(reply => reply.starts_with("OK"))
    expect saved == changed or (saved == "OK 1\n10..20" and not is_confirmed)
  })
}

test "a shutdown doesn't wait for an idle client" {
  with_server(() => {
    expect send("lab", "RUN ada parse 7 a 1000") == "OK recorded"
    since = checkpoint()
    send_sigterm()
    expect since.exit_codes() == [0]
    expect checkpoint().at - since.at < 1000
  })
}
