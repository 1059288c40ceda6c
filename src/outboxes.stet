// The text that each connected person has yet to be sent. Only a connection's own task writes to
// its socket, so a slow reader delays nobody else.
import shared_state { Table, Visitor }

pub const max_outbox_size = 256 << 10

// If `has_overflowed` is set, the connection ends once the text has been sent.
pub data Outbox { text: Text = "", has_overflowed: Bool = false }

pub type Outboxes { by_name: Table<Text, Outbox> }

pub fn Outboxes.new() -> Outboxes { Outboxes { by_name: Table() } }

pub fn Outboxes.visit_tables(edit self, edit visitor: Visitor) { @by_name.visit(edit visitor) }

// What's waiting to be sent to that person, or none if they aren't connected.
pub spec fn Outboxes.of(self, name: Str) -> Outbox? { @by_name.get(name) }

// That person has been sent this line and nothing else, unless they've fallen too far behind.
pub spec fn was_told(was: Outboxes, now: Outboxes, name: Str, line: [u8]) -> Bool {
  was.of(name) is some(before)
    and now.of(name) is some(after)
    and (after.has_overflowed or after.text == before.text + line + "\n")
}

pub fn Outboxes.open(edit self, name: Str) { @by_name.put(name, Outbox {}) }

pub fn Outboxes.close(edit self, name: Str) { @by_name.remove(name) }

pub fn Outboxes.tell(edit self, name: Str, line: Str) {
  claim was_told(old self, self, name, line)
  claim every other: Text { other == name or @of(other) == (old self).of(other) }

  edit outbox = @by_name.at_to_edit(name)
  if outbox.has_overflowed { return }
  outbox.has_overflowed = outbox.text.size + line.size >= max_outbox_size
  outbox.text.add(if outbox.has_overflowed { "! You fell too far behind.\n" } else { "{line}\n" })
}

pub fn Outboxes.tell_everyone(edit self, line: Str) {
  for name in @by_name.keys() { @tell(name, line) }
}

pub fn Outboxes.has_text_for(self, name: Str) -> Bool { not @by_name.at(name).text.is_empty() }

pub fn Outboxes.collect(edit self, name: Str) -> Outbox {
  replace(edit @by_name.at_to_edit(name), Outbox {})
}

test "an outbox that nobody empties stops growing" {
  var outboxes = Outboxes.new()
  outboxes.open("Ann")
  for _ in 0..1000 { outboxes.tell("Ann", "x".repeat(1000)) }
  outbox = outboxes.collect("Ann")
  expect outbox.has_overflowed
  expect outbox.text.size < max_outbox_size + 100
  expect outbox.text.ends_with("x\n! You fell too far behind.\n")
}
