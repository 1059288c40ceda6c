// Starting a game, choosing, and who a turn waits for.
import tasks
import server/scenarios { close, wait }
import ../main { come_out, receive, receive_until, send, stand_in_in, with_server }

test "a first game begins as README.md shows, whatever the deal" with scenarios {
  with_server(() => {
    expect receive("Ann")
      == "CALLED IN FOR SUPPER\nIt's raining, and the gutter is starting to run.\nWhat's your name?\n"
    expect send("Ann", "Ann\n").starts_with("Hello, Ann. On the street: Ann.\nWhen your friends")
    opening = send("Ann", "start\n")
    expect opening.starts_with("Ann starts a game.\nOut in the rain: Ann, ")
    expect opening.contains("\n  o Hydrant  (slumping)          0/20    5     3  ..........##\n")
    expect opening.contains(" Ann (you)           0/12    3     3  ......#\n")
    expect opening.ends_with("within 60s: pack, scoop up|down, poke up|down|mine, or move STOP.\n")
    expect send("Ann", "pack\n") == "You'll pack your wall.\n"
    expect receive_until("Ann", "The rain comes down", 2).contains("Ann packs 3 mud onto the wall.")
  })
}

test "one player and two stand-ins play a whole game, and can start another" with scenarios {
  with_server(() => {
    come_out(["Ann"])
    var text = send("Ann", "start\n")
    expect text.count("(stand-in)") == 2
    while not text.contains("=== SUPPER ===") {
      expect text.contains("=== TURN")
      text = if text.contains("Choose within") { send("Ann", "pack\n") } else { "" }
      text.add(receive_until("Ann", "\n=== ", 40))
    }

    expect text.contains("the biggest puddle")
    expect send("Ann", "start 8\n").count("(stand-in)") == 7
  })
}

test "each game is dealt afresh, so one can't be learned by heart" with scenarios {
  with_server(() => {
    var openings = Set<Text>()
    for _ in 0..3 {
      come_out(["Ann"])
      lines = send("Ann", "start 8\n").lines().map(line => copy line)
      openings.add(lines.filter(line => not line.starts_with("Your knock")).join("\n"))
      close("Ann")
      wait(1s)
    }

    expect openings.size == 3
  })
}

test "players who choose at once play exactly one turn" with scenarios {
  with_server(() => {
    names = ["Ann", "Bob", "Cy"]
    come_out(names)
    _ = simulate(only: [], () => tasks.map(names, name => send(name, "start\npack\n")))
    wait(20s)
    for name in names {
      text = send(name, "look\n")
      expect text.contains("=== TURN 2 ===") and not text.contains("=== TURN 3 ===")
    }
  })
}

test "a player who forgets to type say doesn't lose their seat" with scenarios {
  with_server(() => {
    come_out(["Ann", "Bob"])
    _ = send("Ann", "start\n")
    expect send("Ann", "quit poking my dam, Bob!\n").starts_with("! ")
    expect send("Ann", "pack\n") == "You'll pack your wall.\n"
  })
}

test "talk that begins with pack doesn't replace my choice" with scenarios {
  with_server(() => {
    come_out(["Ann", "Bob"])
    _ = send("Ann", "start\npoke mine\n")
    for line in ["pack faster!", "pack in 5", "pack up", "pack Bob"] {
      expect send("Ann", "{line}\n")
        == "! That isn't a command. To talk, begin with say. Or try help.\n"
    }

    _ = send("Bob", "pack\n")
    expect receive_until("Ann", "=== TURN 2 ===", 15).contains("Ann pokes a hole at home")
    for line in ["pack", "pack mud", "pack mine", "pack the dam", "PACK my wall"] {
      expect send("Ann", "{line}\n") == "You'll pack your wall.\n"
    }
  })
}

test "a silent player delays one turn, and a disconnected one delays none" with scenarios {
  with_server(() => {
    come_out(["Ann", "Bob", "Cy"])
    _ = send("Ann", "start\npack\n")
    wait(55s)
    expect not receive("Ann").contains("The rain comes down")
    _ = send("Cy", "pack\n")
    _ = receive_until("Ann", "=== TURN 2 ===", 15)

    _ = send("Ann", "pack\n")
    close("Cy")
    expect receive_until("Ann", "The rain comes down", 2).contains("A stand-in takes over as Cy.")
    expect send("impostor", "cy\n").contains("Cy is taken.")
  })
}

test "a player who chooses a moment too late is waited for in the next turn" with scenarios {
  with_server(() => {
    come_out(["Ann", "Bob"])
    _ = send("Ann", "start\npack\n")
    _ = receive_until("Bob", "The rain comes down", 61)
    expect send("Bob", "pack\n").contains("! Wait for the water to settle.")
    _ = receive_until("Ann", "=== TURN 2 ===", 15)
    _ = send("Ann", "pack\n")
    wait(50s)
    expect not receive("Ann").contains("The rain comes down")
  })
}

test "a player who isn't being waited for is told so, and isn't promised a minute" with scenarios {
  with_server(() => {
    come_out(["Ann", "Bob"])
    _ = send("Ann", "start\npack\n")
    _ = receive_until("Bob", "The rain comes down", 61)
    screen = receive_until("Bob", "=== TURN 2 ===", 15)
    _ = send("Ann", "pack\n")
    _ = receive_until("Bob", "The rain comes down", 2)
    expect not screen.contains("Choose within") and screen.contains("nobody will wait for you")
  })
}

test "any line brings a daydreamer back, even one that's blank or refused" with scenarios {
  line = each("", "huh", "who", "say {"x".repeat(500)}")
  with_server(() => {
    come_out(["Ann", "Bob"])
    _ = send("Ann", "start\npack\n")
    _ = receive_until("Ann", "=== TURN 2 ===", 75)
    _ = send("Bob", "{line}\n")
    _ = send("Ann", "pack\n")
    wait(50s)
    expect not receive("Ann").contains("The rain comes down")
  })
}

test "talking, changing a choice or half a line can't stretch a turn" with scenarios {
  with_server(() => {
    come_out(["Ann", "Bob", "Cy"])
    _ = send("Ann", "start\n")
    _ = send("Cy", "pa")
    for _ in 0..11 {
      _ = send("Ann", "pack\npoke mine\n")
      _ = send("Bob", "say hang on\n")
      wait(5s)
    }

    _ = receive_until("Ann", "The rain comes down", 4)
  })
}

test "a player who stops reading holds nobody up" with scenarios {
  with_server(() => {
    come_out(["Ann", "Bob"])
    _ = send("Ann", "start\n")
    _ = send("Bob", "pack\n{"help\n".repeat(1000)}")
    wait(40s)
    _ = send("Ann", "pack\n")
    _ = receive_until("Ann", "=== TURN 2 ===", 15)
  })
}

test "when players fib and ask who at once, each is shown only their own quarrel" with scenarios {
  with_server(() => {
    names = ["Ann", "Bob", "Cy"]
    come_out(names)
    mo = stand_in_in(send("Ann", "start 4\n"))
    listed = send("Ann", "who\n")
    about = (listed.cut_text("knows about ").1 else panic("no stand-in is listed")).cut('.').0
    for name in names { _ = receive(name) }

    lie = "whisper {mo} {about} goes on 1\n"
    lines = [("Ann", "{lie}who\n"), ("Bob", "{lie}who\n"), ("Cy", "who\n")]
    replies = simulate(only: [], () => tasks.map(lines, ((name, line)) => send(name, line)))
    for i in 0..2 {
      expect replies[i].ends_with("{listed}{mo} isn't talking to {names[i]}.\n")
    }

    expect replies[2] == listed
  })
}
