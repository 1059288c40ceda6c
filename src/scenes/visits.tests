// Getting a name, and the ways in which a connection ends.
import tasks
import server/scenarios { checkpoint, close, send_sigterm, wait, write_bytes }
import ../main { come_out, receive, send, with_server }

test "only one of those who ask for a name at once gets it" with scenarios {
  with_server(() => {
    replies = simulate(only: [], () => tasks.map_index(3, i => send("client-{i}", "ann\n")))
    expect replies.count(reply => reply.contains("Hello, Ann.")) == 1
    expect replies.count(reply => reply.contains("Ann is taken.")) == 2
  })
}

test "with no game on, nobody else is sent anything for what I type until I quit" with scenarios {
  with_server(() => {
    come_out(["Ann", "Bob"])
    (porch, help) = (send("Ann", "look\n"), send("Ann", "help\n"))
    expect porch.contains("type start") and send("Ann", "news\n") == porch
    expect help.contains("You score the water")
    for line in ["rules\n", "?\n"] { expect send("Ann", line) == help }
    expect send("Ann", "pack\n") == "! There's no game yet. Type start.\n"
    expect send("Ann", "whisper ann hi\n") == "! You mutter to yourself.\n"
    expect receive("Bob") == ""

    last = write_bytes("Ann", "quit\n", 1s)
    expect last.is_closed() and last.bytes() == "Bye. Wipe your feet.\n"
    expect receive("Bob") == "Ann has gone.\n"
  })
}

test "a name is free again once its owner quits or drops" with scenarios {
  with_server(() => {
    come_out(["Ann", "Bob", "Cy"])
    expect write_bytes("Ann", "quit\n", 1s).is_closed()
    close("Ann")
    close("Bob")
    expect receive("Cy") == "Ann has gone.\nBob has gone.\n"
    come_out(["Ann", "Bob"])
  })
}

// Comes out, types `lines` at once, and hangs up.
fn drop_by(name: Str, lines: Str) {
  _ = write_bytes(name, "{name}\n{lines}", 10ms)
  close(name)
}

test "a stranger who keeps reconnecting can't flood a player out of a game" with scenarios {
  with_server(() => {
    come_out(["Ann"])
    _ = send("Ann", "start\n")
    for _ in 0..80 { drop_by("Zed", "{"say ".pad_end(400, 'x')}\n".repeat(19)) }
    expect not receive("Ann").contains("You fell too far behind")
    expect send("Ann", "pack\n").contains("You'll pack")
  })
}

test "however visitors come and go, nobody is sent more than a full street could type"
    with scenarios {
  (at_once, lines) = (each(4, 24), each("", "say hey\n", "whisper ann hey\n").repeat(19))
  with_server(() => {
    come_out(["Ann"])
    since = checkpoint().at
    for _ in 0..20 {
      _ = tasks.map_index(at_once, i => drop_by("Kid{Char(u8(97 + i))}", lines))
    }

    seconds = (checkpoint().at - since).ceil_div(1000)

    // Each of 32 people can arrive, leave, and type a burst of 20 lines and then 4 a second.
    expect receive("Ann").lines().size <= 32 * (2 + 20 + 4 * seconds)
  })
}

test "a connection with no name is closed after a minute of silence" with scenarios {
  with_server(() => {
    _ = receive("shy")
    wait(55s)
    expect receive("shy") == ""
    wait(10s)
    expect receive("shy") == "! You were quiet for so long that you wandered home.\n"
  })
}

test "a person leaves after 30 minutes of silence, however much they're sent" with scenarios {
  with_server(() => {
    come_out(["Ann", "Bob"])
    for _ in 0..29 {
      expect send("Ann", "say hey\n") == "Ann says: hey\n"
      wait(1m)
    }

    wait(2m)
    expect receive("Ann") == "Bob has gone.\n"
    expect receive("Bob").ends_with("! You were quiet for so long that you wandered home.\n")
  })
}

test "a shutdown says goodbye, and doesn't wait for anyone" with scenarios {
  with_server(() => {
    come_out(["Ann"])
    since = checkpoint()
    send_sigterm()
    expect receive("Ann") == "The streetlights are on. Everybody in!\n"
    expect since.exit_codes() == [0]
  })
}
