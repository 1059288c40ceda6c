// A week from start to finish, the wait between its evenings, and one that its players have left.
import tasks
import server/scenarios { checkpoint, close, wait }
import ../main { come_out, knock_in, receive, receive_until, send, stand_in_in, with_server }

test "a week is five evenings for the same children, and a start after it is one game"
    with scenarios {
  with_server(() => {
    come_out(["Ann", "Bob"])
    expect send("Ann", "week 2\n") == "! A game has 3 to 8 children.\n"
    expect send("Ann", "week is long\n").starts_with("! That isn't a command.")
    var anns = send("Ann", "week 4\n"), bobs = ""
    expect anns.starts_with("Ann starts a week.\nOut in the rain: Ann, Bob, ")
    stand_ins = anns.lines()[1]
      .split_text(", ")
      .filter_map(entry => { copy try entry.trim_suffix(".").strip_suffix(" (stand-in)") })

    while not anns.contains("the week!") {
      wait(3m)
      anns.add(send("Ann", "\n"))
      bobs.add(send("Bob", "\n"))
    }

    for text in [anns, bobs] {
      expect text.count("Your knock is") == 1 and text.count("type start") == 1
      expect text.count(" 0 cups of rain") == 5 and text.count("=== SUPPER ===") == 5
      for i, day in ["MONDAY", "TUESDAY", "WEDNESDAY", "THURSDAY", "FRIDAY"] {
        expect text.contains("\n=== {day} === Evening {i + 1} of 5.\n\n=== TURN 1 ===")
      }

      results = text.lines().filter(line => line.contains(" knew that "))
      expect stand_ins.map(name => results.count(line => line.starts_with("  {name} "))) == [5, 5]
    }

    var single = send("Ann", "start\n")
    while not single.contains("type start") {
      wait(1m)
      single.add(receive("Ann"))
    }

    expect single.count("=== SUPPER ===") == 1
    expect not single.contains("Evening") and not single.contains("Week so far")
  })
}

test "between evenings people can look, talk and come back, and the next opens on time"
    with scenarios {
  with_server(() => {
    come_out(["Ann", "Bob", "Cy"])
    mo = stand_in_in(send("Ann", "week 4\n"))
    knock = knock_in(receive("Bob"))
    monday = receive_until("Ann", "Tuesday starts in 15s.", 900)
    ended = checkpoint().at - 100  // A read ends 100 ms after its text arrives.
    totals = monday.lines().last_items(2)[0]

    wait(Duration.from_ms(ended + 5000 - checkpoint().at))
    expect send("Ann", "look\n") == "{totals}\nTuesday starts in 10s.\n"
    expect send("Ann", "pack\n") == "! Wait for tomorrow.\n"
    expect send("Ann", "start\n") == "! A game is on already.\n"
    expect send("Ann", "whisper {mo} you go on 99\n").ends_with("{mo} whispers: Ask me tomorrow.\n")
    expect send("Ann", "say hi\nw bob psst\n") == "Ann says: hi\nYou whisper to Bob: psst\n"
    expect receive("Bob").ends_with("Ann says: hi\nAnn whispers: psst\n")

    close("Bob")
    wait(Duration.from_ms(ended + 8500 - checkpoint().at))
    expect send("Bob", "Bob {knock}\n").ends_with("name?\n{totals}\nTuesday starts in 7s.\n")
    wait(Duration.from_ms(ended + 14_500 - checkpoint().at))
    expect receive("Ann") == "Bob has gone.\nBob is back.\n"
    expect receive("Ann").starts_with("\n=== TUESDAY ===")
    expect 15_000 <= checkpoint().at - ended <= 15_200

    expect send("Ann", "whisper {mo} you go on 99\n").contains("{mo} whispers: Thanks.")
    for name in ["Bob", "Ann"] { _ = send(name, "pack\n") }
    _ = receive_until("Bob", "The rain comes down", 2)
  })
}

test "if a knock races two starts for a deserted week, just one of them wins" with scenarios {
  with_server(() => {
    come_out(["Ann"])
    knock = knock_in(send("Ann", "week\n"))
    close("Ann")
    come_out(["Di", "Ed"])
    lines = [("Ann", "Ann {knock}\n"), ("Di", "start\n"), ("Ed", "week\n")]
    _ = receive("Ann")
    replies = simulate(only: [], () => tasks.map(lines, ((name, line)) => send(name, line)))

    is_back = not replies[0].contains("! That knock doesn't work.")
    refused = replies.count(reply => reply.contains("! A game is on already."))
    expect refused == if is_back { 2 } else { 1 }
    for reply in replies[1..] {
      expect reply.contains("Ann is back.") == is_back
      expect reply.count("that game is off") == reply.count(" starts a ") == 2 - refused
    }
  })
}
