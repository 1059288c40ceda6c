// Being given a knock, and coming back with it on a new connection.
import tasks
import server/scenarios { checkpoint, close, wait, write_bytes }
import ../main { come_out, knock_in, receive, receive_until, send, with_server }

// Ann, Bob and Cy come out and start a game. Returns that player's knock.
fn start_game(knocker: Str) -> Text {
  come_out(["Ann", "Bob", "Cy"])
  sent = [send("Ann", "start\n"), receive("Bob"), receive("Cy")]
  knock_in(sent.first_where(text => text.contains("{knocker} (you)")) else panic("who's that?"))
}

// Those players pack, and Ann reads on until that turn opens.
fn pack_until_turn(names: [Str], turn: Int) {
  for name in names { _ = send(name, "pack\n") }
  _ = receive_until("Ann", "=== TURN {turn} ===", 30)
}

test "each player is given a knock of their own, which is new if they've been away" with scenarios {
  with_server(() => {
    names = ["Ann", "Bob", "Cy"]
    var knocks = Set<Text>()
    for _ in 0..2 {
      come_out(names)
      opening = send("Ann", "start 4\n")
      for name in names {
        text = if name == "Ann" { copy opening } else { receive(name) }
        knock = knock_in(text)
        expect knock.size == 10 and knock.bytes.all(letter => letter is 'A'..='Z')
        expect text.lines().filter(line => line.contains("knock"))
          == ["Your knock is {knock}. If you're cut off, connect again and type: {name} {knock}"]
        knocks.add(knock)
      }

      for name in names { close(name) }
      wait(1s)
    }

    expect knocks.size == 6
  })
}

test "a player who drops comes back to their stop, their news and their choice" with scenarios {
  with_server(() => {
    knock = start_game("Bob")
    pack_until_turn(["Bob", "Cy", "Ann"], 2)
    before = receive("Bob")
      .lines()
      .filter(line => line.contains("(you)") or line.contains("overh"))
      .map(line => copy line)
    expect send("Bob", "poke mine\n").starts_with("You'll poke")
    close("Bob")
    expect receive("Ann").ends_with("Bob has gone.\nA stand-in takes over as Bob.\n")

    screen = send("Bob", "bob {knock.lower_ascii()}\n")
    expect receive("Ann") == "Bob is back.\n"
    expect screen.contains("What's your name?\n\n=== TURN 2 ===")
    expect before.size == 2 and before.all(line => screen.contains(line))
    for name in ["Ann", "Cy"] { _ = send(name, "pack\n") }
    expect receive_until("Bob", "The rain comes down", 2).contains("Bob pokes a hole at home")
  })
}

test "a player who's back isn't shown what they missed, and gets their whispers" with scenarios {
  with_server(() => {
    knock = start_game("Bob")
    for turn in 2..=3 { pack_until_turn(["Bob", "Cy", "Ann"], turn) }
    close("Bob")
    expect send("Ann", "say psst\nwhisper bob Cy goes on 9\n").contains("Bob whispers:")
    for turn in 4..=5 { pack_until_turn(["Cy", "Ann"], turn) }

    screen = send("Bob", "Bob {knock}\n")
    expect screen.contains("=== TURN 5 ===")
    expect not screen.contains("goes on 9") and not screen.contains("Ann says")
    expect send("Ann", "whisper bob hello\n") == "Bob is back.\nYou whisper to Bob: hello\n"
    expect receive("Bob") == "Ann whispers: hello\n"
  })
}

test "a player can come back again and again, even after quitting" with scenarios {
  with_server(() => {
    knock = start_game("Bob")
    for _ in 0..3 {
      expect write_bytes("Bob", "quit\n", 1s).is_closed()
      close("Bob")
      expect send("Bob", "Bob {knock}\n").contains("Bob (you)")
      expect receive("Cy") == "Bob has gone.\nA stand-in takes over as Bob.\nBob is back.\n"
    }
  })
}

test "a seat can't be taken without its own knock from this game" with scenarios {
  with_server(() => {
    stale = start_game("Bob")
    for name in ["Ann", "Bob", "Cy"] { close(name) }
    wait(1s)
    wrong = "! That knock doesn't work.\nWhat's your name?\n"
    expect send("stranger", "Bob {stale}\n").ends_with(wrong)

    anns = start_game("Ann")
    close("Bob")
    for name in ["Ann", "Cy"] { _ = receive(name) }
    expect send("stranger", "Bob\n")
      == "! Bob is taken. Try another name, or type it with your knock.\nWhat's your name?\n"
    for line in ["Bob {anns}", "Bob {stale}", "Bob x", "Cy {anns}", "Zed {anns}"] {
      expect send("stranger", "{line}\n") == wrong
    }

    expect send("stranger", "Mary Ann\n").starts_with("! Pick a name")
    expect receive("Ann") == "" and receive("Cy") == ""
  })
}

test "a knock that's typed without its name, or before it, isn't announced" with scenarios {
  with_server(() => {
    knock = start_game("Bob")
    close("Bob")
    _ = receive("Ann")
    expect send("Bob", "{knock}\n").contains("! Type your name first, and then your knock.\n")
    for line in [knock.lower_ascii(), "{knock} Bob", "Bob{knock}", "Bob {knock} {knock}"] {
      expect send("Bob", "{line}\n").starts_with("! ")
    }

    expect receive("Ann") == ""
    expect send("Bob", "Bob {knock}\n").contains("Bob (you)")
  })
}

test "a knock closes a connection that looks open, and doesn't move the deadline" with scenarios {
  with_server(() => {
    knock = start_game("Bob")
    opened = checkpoint().at - 300  // Each of start_game's last three reads takes 100 ms.
    for name in ["Cy", "Ann"] { _ = send(name, "pack\n") }
    _ = receive("Bob")
    wait(Duration.from_ms(opened + 40_000 - checkpoint().at))
    expect send("Bob again", "Bob {knock}\n").contains("Choose within 20s")
    last = write_bytes("Bob", "", 1s)
    expect last.is_closed() and last.bytes() == "You've come out somewhere else.\n"
    close("Bob")

    wait(Duration.from_ms(opened + 59_500 - checkpoint().at))
    expect receive("Ann") == "Bob is back.\n"
    expect receive("Ann").contains("The rain comes down")
    expect 60_000 <= checkpoint().at - opened <= 60_200
    rest = receive_until("Ann", "=== TURN 2 ===", 15)
    expect not rest.contains("has gone") and not rest.contains("stand-in")
  })
}

test "an old connection is closed, and changes nothing, whatever it was doing" with scenarios {
  typing = each("pa", "x".repeat(1000), "who\n".repeat(30) + "poke mine\nsay boo\nquit\n")
  with_server(() => {
    knock = start_game("Bob")
    _ = send("Bob", typing)
    expect send("Bob again", "Bob {knock}\n").contains("Bob (you)")
    wait(1s)
    last = write_bytes("Bob", "", 1s)
    expect last.is_closed() and last.bytes().ends_with("You've come out somewhere else.\n")

    wait(10s)
    expect receive("Ann") == "Bob is back.\n"
    expect send("Bob again", "pack\n") == "You'll pack your wall.\n"
  })
}

test "an old connection that had stopped reading doesn't take its player with it" with scenarios {
  with_server(() => {
    knock = start_game("Bob")
    _ = send("Bob", "help\n".repeat(1000))
    wait(30s)
    expect send("Bob again", "Bob {knock}\n").contains("Bob (you)")
    wait(2m)
    expect not receive("Ann").contains("Bob has gone.")
    expect send("Bob again", "who\n").contains("On the street: Ann, Bob, Cy.")
  })
}

test "of those who give one knock at once, just one ends up in the seat" with scenarios {
  with_server(() => {
    knock = start_game("Bob")
    greetings = simulate(only: [], () => tasks.map_index(3, i => send("bob-{i}", "Bob {knock}\n")))
    ousted = greetings.map(text => text.ends_with("You've come out somewhere else.\n"))
    expect ousted.count(is_out => not is_out) == 1
    for i, is_out in ousted {
      if not is_out {
        expect send("bob-{i}", "pack\n") == "You'll pack your wall.\n"
      }
    }

    expect receive("Ann") == "Bob is back.\n".repeat(3) + "Bob has chosen.\n"
  })
}

// Ann and Bob play a game, in which Bob is silent. Returns the knocks that they were given.
fn play_past_silent_bob() -> (Text, Text) {
  come_out(["Ann", "Bob"])
  knocks = (knock_in(send("Ann", "start\n")), knock_in(receive("Bob")))
  _ = receive_until("Ann", "type start", 900)
  knocks
}

test "a knock outlasts its game while my connection looks open, and ends when I go" with scenarios {
  with_server(() => {
    (_, knock) = play_past_silent_bob()
    prompt = "\nWhat's your name?\n"
    wrong = "! That knock doesn't work.{prompt}"
    expect send("Bob again", "Bob\n")
      .ends_with("! Bob is taken. Try another name, or type it with your knock.{prompt}")
    expect send("Bob again", "Bob ABCDEFGHIJ\n") == wrong
    expect send("Bob again", "{knock}\n") == "! Type your name first, and then your knock.{prompt}"

    screen = send("Bob again", "Bob {knock}\n")
    expect screen == send("Bob again", "look\n")
    last = write_bytes("Bob", "", 1s)
    expect last.is_closed() and last.bytes().ends_with("You've come out somewhere else.\n")
    close("Bob")
    expect send("Ann", "who\n") == "Bob is back.\nOn the street: Ann, Bob.\n"

    _ = send("Bob again", "quit\n")
    expect send("Bob", "Bob {knock}\n").ends_with(wrong)
    expect send("Bob", "Bob\n").starts_with("Hello, Bob.")
    expect knock_in(send("Bob", "start\n")) != knock
  })
}

test "if my dead connection is dealt into the next game, my old knock gets me that seat"
    with scenarios {
  with_server(() => {
    (anns, bobs) = play_past_silent_bob()
    opening = send("Ann", "week\n")
    screen = send("Bob again", "Bob {bobs}\n")
    expect screen.contains("=== TURN 1 ===") and screen.contains("Bob (you)")
    expect knock_in(opening) == anns

    missed = receive("Bob").cut_text("=== MONDAY ===").1 else panic("Bob wasn't dealt in")
    news = missed.lines().first_where(line => line.starts_with("You overheard: "))
    expect screen.contains(news else panic("Bob was dealt no news"))
  })
}
