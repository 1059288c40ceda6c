fn street_with(names: [Text]) -> Street {
  var street = Street.new(Pace { turn: 60s, pause: 1s })
  for name in names { street.join(name, Clock.monotonic()) }
  street
}

fn Street.type_line(edit self, name: Str, line: Str, seed: u64 = 1) {
  @obey(name, command.parse(line) else return, Clock.monotonic(), seed)
}

fn Street.sent_to(edit self, name: Str) -> Text { @outboxes.collect(name).text }

fn Street.names_in_game(self) -> List<Text> { (@evening else panic("no game")).names }

test "a stand-in offers its news, and swaps it in private" {
  var street = street_with(["Ann", "Bob"])
  street.type_line("Ann", "start 5")
  mo = street.names_in_game()[4]
  expect street.sent_to("Ann").contains("{mo} says: I heard when")
  _ = street.sent_to("Bob")

  street.type_line("Ann", "whisper {mo} tell me")
  expect street.sent_to("Ann").contains("{mo} whispers: You first.")
  street.type_line("Ann", "whisper {mo} you go on 8")
  expect street.sent_to("Ann").contains("{mo} whispers: Thanks.")
  expect street.sent_to("Bob") == ""
}

test "a watcher can't choose, or pump a stand-in" {
  var street = street_with(["Ann"])
  street.type_line("Ann", "start")
  street.join("Zed", Clock.monotonic())
  expect not street.sent_to("Zed").contains("overheard")
  mo = street.names_in_game()[1]
  expect street.type_line("Zed", each("pack", "start", "w {mo} you go on 8")) fails Refusal { .. }
}
