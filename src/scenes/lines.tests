// Lines that are mistaken, too long, too fast or blank.
import tasks
import server/scenarios { checkpoint, close, wait, write_bytes }
import ../main { come_out, receive, receive_until, send, with_server }

test "a mistake is explained, and the connection stays open" with scenarios {
  with_server(() => {
    expect send("Ann", "4nn\n").ends_with("letters, A to Z.\nWhat's your name?\n")
    come_out(["Ann"])
    expect send("Ann", "whisper zed hi\n") == "! There's no Zed here.\n"
    expect send("Ann", "say {"x".repeat(5000)}\n") == "! That line is too long.\n"
    expect send("Ann", "who\n") == "On the street: Ann.\n"
  })
}

test "a line of 400 bytes is obeyed, and one that's longer or isn't UTF-8 is refused"
    with scenarios {
  with_server(() => {
    come_out(["Ann"])
    expect send("Ann", "say {"x".repeat(396)}\n") == "Ann says: {"x".repeat(396)}\n"
    expect send("Ann", "say {"x".repeat(397)}\n") == "! That line is too long.\n"
    expect write_bytes("Ann", concat(["say ", [0xff], "\n"]), 1s).bytes()
      == "! That isn't UTF-8 text.\n"
    expect send("Ann", "who\n") == "On the street: Ann.\n"
  })
}

test "before I have a name, blank lines are refused as one, and a long line ends the connection"
    with scenarios {
  with_server(() => {
    _ = receive("Ann")
    expect send("Ann", "\n\n\n") == "! Pick a name of 2 to 10 letters, A to Z.\nWhat's your name?\n"
    last = write_bytes("Ann", "{"x".repeat(401)}\n", 1s)
    expect last.is_closed() and last.bytes() == "! That line is too long.\n"
  })
}

test "a line that's too long is dropped whole, however it's split" with scenarios {
  ending = each("", " say boo", "x".repeat(100_000))
  with_server(() => {
    come_out(["Ann"])
    expect send("Ann", "x".repeat(500)) == ""
    expect send("Ann", "{ending}\nwho\n") == "! That line is too long.\nOn the street: Ann.\n"
  })
}

test "a flood of talk is slowed down" with scenarios {
  with_server(() => {
    come_out(["Ann", "Bob"])
    _ = send("Ann", "say hey\n".repeat(200))
    expect 20 <= receive("Bob").lines().size <= 25
  })
}

test "a flood of lines that are too long is slowed down too" with scenarios {
  with_server(() => {
    come_out(["Ann"])
    expect 19 <= send("Ann", "{"x".repeat(401)}\n".repeat(60)).lines().size <= 25
  })
}

test "a line of spaces that's too long is refused, even among blank lines" with scenarios {
  with_server(() => {
    come_out(["Ann"])
    expect send("Ann", "\n\n{" ".repeat(401)}\n\n") == "! That line is too long.\n"
  })
}

test "a choice or a hang-up after 300 blank lines takes effect within a second" with scenarios {
  (is_spread_out, hangs_up) = (each(false, true), each(false, true))
  with_server(() => {
    come_out(["Ann", "Bob"])
    _ = send("Ann", "start\npack\n")
    _ = receive("Bob")
    if is_spread_out {
      for _ in 0..300 { _ = write_bytes("Bob", "\n", 33ms) }
    } else {
      _ = write_bytes("Bob", "\n".repeat(300), 1ms)
    }

    if hangs_up {
      close("Bob")
      expect receive("Ann").starts_with("Bob has gone.\n")
      _ = receive_until("Ann", "=== TURN 2 ===", 15)
    } else {
      expect send("Bob", "poke mine\n").starts_with("You'll poke")
      expect receive_until("Ann", "=== TURN 2 ===", 15).contains("Bob pokes a hole at home")
    }
  })
}

const blank_lines: List<Text> = [
  "\n",
  "\r\n",
  " \n",
  "\t \u{a0}\u{3000}\n",
  " ".repeat(400) + "\n",
  " ".repeat(400) + "\r\n",
]

// So many blank lines of one kind, typed before that line of a visit.
data Lean { before: Place, kind: BlankKind, count: BlankCount }
type Place = Int where 0 <= it <= 40
type BlankKind = Int where 0 <= it < 6
type BlankCount = Int where 1 <= it <= 300
type Leans = List<Lean> where it.size <= 3

// Bob gives his name and then talks faster than the pace allows. Ann has to hear a burst of 20
// lines, and then 4 a second.
fn expect_usual_pace(leans: [Lean]) {
  var typed = ""
  for place in 0..=40 {
    for lean in leans {
      if lean.before == place { typed.add(blank_lines[lean.kind].repeat(lean.count)) }
    }

    typed.add(if place == 0 { "Bob\n" } else { "say hey\n" })
  }

  come_out(["Ann"])
  since = checkpoint().at

  // A long write waits for the server to read it, so Ann listens meanwhile.
  (heard, _) = tasks.all(
    () => [900, 2900].map(ms => {
      wait(Duration.from_ms(since + ms - checkpoint().at))
      receive("Ann").lines().size
    }),
    () => write_bytes("Bob", typed, 1ms),
  )
  expect 20 <= heard[0] <= 24 and 28 <= heard[0] + heard[1] <= 32
}

test "blank lines, of any kind and anywhere, neither slow nor speed what I type" (leans: Leans)
    with scenarios {
  with_server(() => expect_usual_pace(leans))
}

test "more blank lines than a socket holds don't change my pace" with scenarios {
  with_server(() => expect_usual_pace([Lean { before: each(0, 24), kind: 4, count: 300 }]))
}
