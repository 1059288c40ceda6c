// What the scenes share. A scene runs the real main on a simulated network and clock, and they're
// in scenes/, by subject.
import tasks
import server/scenarios { checkpoint, close, send_sigterm, wait, write_bytes }

pub fn with_server(scenario: fn()) {
  scenarios.run(main, settings: ["--listen", "127.0.0.1:8090"], scenario)
}

// Sends text on the named connection, which stays open, and returns what arrives within a second.
pub fn send(connection: Str, text: Str) -> Text {
  write_bytes(connection, text, 1s).bytes().utf8_lossy()
}

pub fn receive(connection: Str) -> Text { send(connection, "") }

// Connects each name, and reads all that they're sent on arrival.
pub fn come_out(names: [Str]) {
  for name in names { expect send(name, "{name}\n").contains("Hello, {name}.") }
  for name in names { _ = receive(name) }
}

// Returns all that a connection is sent until `wanted` arrives, which has to be within `seconds`.
pub fn receive_until(connection: Str, wanted: Str, seconds: Int) -> Text {
  deadline = checkpoint().at + 1000 * seconds
  var text = ""
  while not text.contains(wanted) {
    expect checkpoint().at <= deadline
    text.add(receive(connection))
  }

  text
}

// The knock that a player was given in this text.
pub fn knock_in(text: Str) -> Text {
  copy (text.cut_text("Your knock is ").1 else panic("there's no knock")).cut('.').0
}

// The first stand-in in the line-up that's in this text.
pub fn stand_in_in(text: Str) -> Text {
  copy (text.cut_text(" (stand-in)").0.cut_last(' ').1 else panic("there's no line-up"))
}

test "only one of those who ask for a name at once gets it" with scenarios {
  with_server(() => {
    replies = simulate(only: [], () => tasks.map_index(3, i => send("client-{i}", "ann\n")))
    expect replies.count(reply => reply.contains("Hello, Ann.")) == 1
    expect replies.count(reply => reply.contains("Ann is taken.")) == 2
  })
}

test "a name is free again once its owner quits or drops" with scenarios {
  with_server(() => {
    come_out(["Ann", "Bob", "Cy"])
    expect write_bytes("Ann", "quit\n", 1s).is_closed()
    close("Ann")
    close("Bob")
    expect receive("Cy") == "Ann has gone.\nBob has gone.\n"
    come_out(["Ann", "Bob"])
  })
}

test "one player and two stand-ins play a whole game, and can start another" with scenarios {
  with_server(() => {
    come_out(["Ann"])
    var text = send("Ann", "start\n")
    expect text.count("(stand-in)") == 2
    while not text.contains("=== SUPPER ===") {
      expect text.contains("=== TURN")
      text = if text.contains("Choose within") { send("Ann", "pack\n") } else { "" }
      text.add(receive_until("Ann", "\n=== ", 40))
    }

    expect text.contains("the biggest puddle")
    expect send("Ann", "start 8\n").count("(stand-in)") == 7
  })
}

test "each game is dealt afresh, so one can't be learned by heart" with scenarios {
  with_server(() => {
    var openings = Set<Text>()
    for _ in 0..3 {
      come_out(["Ann"])
      lines = send("Ann", "start 8\n").lines().map(line => copy line)
      openings.add(lines.filter(line => not line.starts_with("Your knock")).join("\n"))
      close("Ann")
      wait(1s)
    }

    expect openings.size == 3
  })
}

test "players who choose at once play exactly one turn" with scenarios {
  with_server(() => {
    names = ["Ann", "Bob", "Cy"]
    come_out(names)
    _ = simulate(only: [], () => tasks.map(names, name => send(name, "start\npack\n")))
    wait(20s)
    for name in names {
      text = send(name, "look\n")
      expect text.contains("=== TURN 2 ===") and not text.contains("=== TURN 3 ===")
    }
  })
}

test "a silent player delays one turn, and a disconnected one delays none" with scenarios {
  with_server(() => {
    come_out(["Ann", "Bob", "Cy"])
    _ = send("Ann", "start\npack\n")
    wait(55s)
    expect not receive("Ann").contains("The rain comes down")
    _ = send("Cy", "pack\n")
    _ = receive_until("Ann", "=== TURN 2 ===", 15)

    _ = send("Ann", "pack\n")
    close("Cy")
    expect receive_until("Ann", "The rain comes down", 2).contains("A stand-in takes over as Cy.")
    expect send("impostor", "cy\n").contains("Cy is taken.")
  })
}

test "a player who forgets to type say doesn't lose their seat" with scenarios {
  with_server(() => {
    come_out(["Ann", "Bob"])
    _ = send("Ann", "start\n")
    expect send("Ann", "quit poking my dam, Bob!\n").starts_with("! ")
    expect send("Ann", "pack\n") == "You'll pack your wall.\n"
  })
}

test "a player who chooses a moment too late is waited for in the next turn" with scenarios {
  with_server(() => {
    come_out(["Ann", "Bob"])
    _ = send("Ann", "start\npack\n")
    _ = receive_until("Bob", "The rain comes down", 61)
    expect send("Bob", "pack\n").contains("! Wait for the water to settle.")
    _ = receive_until("Ann", "=== TURN 2 ===", 15)
    _ = send("Ann", "pack\n")
    wait(50s)
    expect not receive("Ann").contains("The rain comes down")
  })
}

test "a player who isn't being waited for is told so, and isn't promised a minute" with scenarios {
  with_server(() => {
    come_out(["Ann", "Bob"])
    _ = send("Ann", "start\npack\n")
    _ = receive_until("Bob", "The rain comes down", 61)
    screen = receive_until("Bob", "=== TURN 2 ===", 15)
    _ = send("Ann", "pack\n")
    _ = receive_until("Bob", "The rain comes down", 2)
    expect not screen.contains("Choose within") and screen.contains("nobody will wait for you")
  })
}

test "any line brings a daydreamer back, even one that's blank or refused" with scenarios {
  line = each("", "huh", "who", "say {"x".repeat(500)}")
  with_server(() => {
    come_out(["Ann", "Bob"])
    _ = send("Ann", "start\npack\n")
    _ = receive_until("Ann", "=== TURN 2 ===", 75)
    _ = send("Bob", "{line}\n")
    _ = send("Ann", "pack\n")
    wait(50s)
    expect not receive("Ann").contains("The rain comes down")
  })
}

test "talking, changing a choice or half a line can't stretch a turn" with scenarios {
  with_server(() => {
    come_out(["Ann", "Bob", "Cy"])
    _ = send("Ann", "start\n")
    _ = send("Cy", "pa")
    for _ in 0..11 {
      _ = send("Ann", "pack\npoke mine\n")
      _ = send("Bob", "say hang on\n")
      wait(5s)
    }

    _ = receive_until("Ann", "The rain comes down", 4)
  })
}

test "a player who stops reading holds nobody up" with scenarios {
  with_server(() => {
    come_out(["Ann", "Bob"])
    _ = send("Ann", "start\n")
    _ = send("Bob", "pack\n{"help\n".repeat(1000)}")
    wait(40s)
    _ = send("Ann", "pack\n")
    _ = receive_until("Ann", "=== TURN 2 ===", 15)
  })
}

// Comes out, types `lines` at once, and hangs up.
fn drop_by(name: Str, lines: Str) {
  _ = write_bytes(name, "{name}\n{lines}", 10ms)
  close(name)
}

test "a stranger who keeps reconnecting can't flood a player out of a game" with scenarios {
  with_server(() => {
    come_out(["Ann"])
    _ = send("Ann", "start\n")
    for _ in 0..80 { drop_by("Zed", "{"say ".pad_end(400, 'x')}\n".repeat(19)) }
    expect not receive("Ann").contains("You fell too far behind")
    expect send("Ann", "pack\n").contains("You'll pack")
  })
}

test "however visitors come and go, nobody is sent more than a full street could type"
    with scenarios {
  (at_once, lines) = (each(4, 24), each("", "say hey\n", "whisper ann hey\n").repeat(19))
  with_server(() => {
    come_out(["Ann"])
    since = checkpoint().at
    for _ in 0..20 {
      _ = tasks.map_index(at_once, i => drop_by("Kid{Char(u8(97 + i))}", lines))
    }

    seconds = (checkpoint().at - since).ceil_div(1000)

    // Each of 32 people can arrive, leave, and type a burst of 20 lines and then 4 a second.
    expect receive("Ann").lines().size <= 32 * (2 + 20 + 4 * seconds)
  })
}

test "a connection with no name is closed after a minute of silence" with scenarios {
  with_server(() => {
    _ = receive("shy")
    wait(55s)
    expect receive("shy") == ""
    wait(10s)
    expect receive("shy") == "! You were quiet for so long that you wandered home.\n"
  })
}

test "a person leaves after 30 minutes of silence, however much they're sent" with scenarios {
  with_server(() => {
    come_out(["Ann", "Bob"])
    for _ in 0..29 {
      expect send("Ann", "say hey\n") == "Ann says: hey\n"
      wait(1m)
    }

    wait(2m)
    expect receive("Ann") == "Bob has gone.\n"
    expect receive("Bob").ends_with("! You were quiet for so long that you wandered home.\n")
  })
}

test "a shutdown says goodbye, and doesn't wait for anyone" with scenarios {
  with_server(() => {
    come_out(["Ann"])
    since = checkpoint()
    send_sigterm()
    expect receive("Ann") == "The streetlights are on. Everybody in!\n"
    expect since.exit_codes() == [0]
  })
}

test "a week is five evenings for the same children, and a start after it is one game"
    with scenarios {
  with_server(() => {
    come_out(["Ann", "Bob"])
    expect send("Ann", "week 2\n") == "! A game has 3 to 8 children.\n"
    expect send("Ann", "week is long\n").starts_with("! That isn't a command.")
    var anns = send("Ann", "week 4\n"), bobs = ""
    expect anns.starts_with("Ann starts a week.\nOut in the rain: Ann, Bob, ")
    stand_ins = anns.lines()[1]
      .split_text(", ")
      .filter_map(entry => { copy try entry.trim_suffix(".").strip_suffix(" (stand-in)") })

    while not anns.contains("the week!") {
      wait(3m)
      anns.add(send("Ann", "\n"))
      bobs.add(send("Bob", "\n"))
    }

    for text in [anns, bobs] {
      expect text.count("Your knock is") == 1 and text.count("type start") == 1
      expect text.count(" 0 cups of rain") == 5 and text.count("=== SUPPER ===") == 5
      for i, day in ["MONDAY", "TUESDAY", "WEDNESDAY", "THURSDAY", "FRIDAY"] {
        expect text.contains("\n=== {day} === Evening {i + 1} of 5.\n\n=== TURN 1 ===")
      }

      results = text.lines().filter(line => line.contains(" knew that "))
      expect stand_ins.map(name => results.count(line => line.starts_with("  {name} "))) == [5, 5]
    }

    var single = send("Ann", "start\n")
    while not single.contains("type start") {
      wait(1m)
      single.add(receive("Ann"))
    }

    expect single.count("=== SUPPER ===") == 1
    expect not single.contains("Evening") and not single.contains("Week so far")
  })
}

test "between evenings people can look, talk and come back, and the next opens on time"
    with scenarios {
  with_server(() => {
    come_out(["Ann", "Bob", "Cy"])
    mo = stand_in_in(send("Ann", "week 4\n"))
    knock = knock_in(receive("Bob"))
    monday = receive_until("Ann", "Tuesday starts in 15s.", 900)
    ended = checkpoint().at - 100  // A read ends 100 ms after its text arrives.
    totals = monday.lines().last_items(2)[0]

    wait(Duration.from_ms(ended + 5000 - checkpoint().at))
    expect send("Ann", "look\n") == "{totals}\nTuesday starts in 10s.\n"
    expect send("Ann", "pack\n") == "! Wait for tomorrow.\n"
    expect send("Ann", "start\n") == "! A game is on already.\n"
    expect send("Ann", "whisper {mo} you go on 99\n").ends_with("{mo} whispers: Ask me tomorrow.\n")
    expect send("Ann", "say hi\nw bob psst\n") == "Ann says: hi\nYou whisper to Bob: psst\n"
    expect receive("Bob").ends_with("Ann says: hi\nAnn whispers: psst\n")

    close("Bob")
    wait(Duration.from_ms(ended + 8500 - checkpoint().at))
    expect send("Bob", "Bob {knock}\n").ends_with("name?\n{totals}\nTuesday starts in 7s.\n")
    wait(Duration.from_ms(ended + 14_500 - checkpoint().at))
    expect receive("Ann") == "Bob has gone.\nBob is back.\n"
    expect receive("Ann").starts_with("\n=== TUESDAY ===")
    expect 15_000 <= checkpoint().at - ended <= 15_200

    expect send("Ann", "whisper {mo} you go on 99\n").contains("{mo} whispers: Thanks.")
    for name in ["Bob", "Ann"] { _ = send(name, "pack\n") }
    _ = receive_until("Bob", "The rain comes down", 2)
  })
}

test "if a knock races two starts for a deserted week, just one of them wins" with scenarios {
  with_server(() => {
    come_out(["Ann"])
    knock = knock_in(send("Ann", "week\n"))
    close("Ann")
    come_out(["Di", "Ed"])
    lines = [("Ann", "Ann {knock}\n"), ("Di", "start\n"), ("Ed", "week\n")]
    _ = receive("Ann")
    replies = simulate(only: [], () => tasks.map(lines, ((name, line)) => send(name, line)))

    is_back = not replies[0].contains("! That knock doesn't work.")
    refused = replies.count(reply => reply.contains("! A game is on already."))
    expect refused == if is_back { 2 } else { 1 }
    for reply in replies[1..] {
      expect reply.contains("Ann is back.") == is_back
      expect reply.count("that game is off") == reply.count(" starts a ") == 2 - refused
    }
  })
}

test "when players fib and ask who at once, each is shown only their own quarrel" with scenarios {
  with_server(() => {
    names = ["Ann", "Bob", "Cy"]
    come_out(names)
    mo = stand_in_in(send("Ann", "start 4\n"))
    listed = send("Ann", "who\n")
    about = (listed.cut_text("knows about ").1 else panic("no stand-in is listed")).cut('.').0
    for name in names { _ = receive(name) }

    lie = "whisper {mo} {about} goes on 1\n"
    lines = [("Ann", "{lie}who\n"), ("Bob", "{lie}who\n"), ("Cy", "who\n")]
    replies = simulate(only: [], () => tasks.map(lines, ((name, line)) => send(name, line)))
    for i in 0..2 {
      expect replies[i].ends_with("{listed}{mo} isn't talking to {names[i]}.\n")
    }

    expect replies[2] == listed
  })
}

test "talk that begins with pack doesn't replace my choice" with scenarios {
  with_server(() => {
    come_out(["Ann", "Bob"])
    _ = send("Ann", "start\npoke mine\n")
    for line in ["pack faster!", "pack in 5", "pack up", "pack Bob"] {
      expect send("Ann", "{line}\n")
        == "! That isn't a command. To talk, begin with say. Or try help.\n"
    }

    _ = send("Bob", "pack\n")
    expect receive_until("Ann", "=== TURN 2 ===", 15).contains("Ann pokes a hole at home")
    for line in ["pack", "pack mud", "pack mine", "pack the dam", "PACK my wall"] {
      expect send("Ann", "{line}\n") == "You'll pack your wall.\n"
    }
  })
}
