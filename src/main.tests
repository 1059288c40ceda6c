// What the scenes share. A scene runs the real main on a simulated network and clock, and they're
// in scenes/, by subject.
import server/scenarios { checkpoint, write_bytes }

pub fn with_server(scenario: fn()) {
  scenarios.run(main, settings: ["--listen", "127.0.0.1:8090"], scenario)
}

// Sends text on the named connection, which stays open, and returns what arrives within a second.
pub fn send(connection: Str, text: Str) -> Text {
  write_bytes(connection, text, 1s).bytes().utf8_lossy()
}

pub fn receive(connection: Str) -> Text { send(connection, "") }

// Connects each name, and reads all that they're sent on arrival.
pub fn come_out(names: [Str]) {
  for name in names { expect send(name, "{name}\n").contains("Hello, {name}.") }
  for name in names { _ = receive(name) }
}

// Returns all that a connection is sent until `wanted` arrives, which has to be within `seconds`.
pub fn receive_until(connection: Str, wanted: Str, seconds: Int) -> Text {
  deadline = checkpoint().at + 1000 * seconds
  var text = ""
  while not text.contains(wanted) {
    expect checkpoint().at <= deadline
    text.add(receive(connection))
  }

  text
}

// The knock that a player was given in this text.
pub fn knock_in(text: Str) -> Text {
  copy (text.cut_text("Your knock is ").1 else panic("there's no knock")).cut('.').0
}

// The first stand-in in the line-up that's in this text.
pub fn stand_in_in(text: Str) -> Text {
  copy (text.cut_text(" (stand-in)").0.cut_last(' ').1 else panic("there's no line-up"))
}
