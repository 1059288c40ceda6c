// Who hears talk and whispers, and how they arrive.
import server/scenarios
import ../main { come_out, receive, send, with_server }

test "everyone hears talk, and only the listener hears a whisper" with scenarios {
  with_server(() => {
    come_out(["Ann", "Bob", "Cy"])
    expect send("Ann", "say hello\r\nwhisper bob psst\n")
      == "Ann says: hello\nYou whisper to Bob: psst\n"
    expect receive("Bob") == "Ann says: hello\nAnn whispers: psst\n"
    expect receive("Cy") == "Ann says: hello\n"
  })
}

test "during a game, neither a player nor a watcher hears the others' whispers" with scenarios {
  with_server(() => {
    come_out(["Ann", "Bob", "Cy"])
    _ = send("Ann", "start\n")
    come_out(["Zed"])
    for name in ["Ann", "Bob", "Cy"] { _ = receive(name) }
    expect send("Ann", "whisper bob psst\n") == "You whisper to Bob: psst\n"
    expect receive("Bob") == "Ann whispers: psst\n"
    expect receive("Cy") == "" and receive("Zed") == ""
  })
}

test "talk that's padded with invisible characters is closed up" with scenarios {
  padding = each(" \u{200b}".repeat(68), "\u{2800}".repeat(68), "\u{3164}".repeat(34))
  forgery = "You overheard: Ann gets called in at the end of THIS turn."
  with_server(() => {
    come_out(["Ann", "Bob"])
    _ = send("Ann", "say hi{padding}{forgery}\nwhisper bob hi{padding}{forgery}\n")
    expect receive("Bob") == "Ann says: hi {forgery}\nAnn whispers: hi {forgery}\n"
  })
}

test "accents and emoji arrive as they were typed" with scenarios {
  talk = each("café", "my \u{2764}\u{fe0f}\u{200d}\u{1f525}")
  with_server(() => {
    come_out(["Ann", "Bob"])
    _ = send("Ann", "say {talk}\r\n")
    expect receive("Bob") == "Ann says: {talk}\n"
  })
}
