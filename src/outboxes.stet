// The text that each connected person has yet to be sent. Only a connection's own task writes to
// its socket, so a slow reader delays nobody else.
import shared_state { Table, Visitor }

pub const max_outbox_size = 256 << 10

// One connection's use of a name. A connection can outlive its visit, so a name alone doesn't show
// whose a line or an outbox is.
pub type Visit { pub readonly name: Text, number: Int }

// If `is_last` is set, the connection ends once the text has been sent.
pub data Outbox { visit_number: Int, text: Text = "", is_last: Bool = false }

pub type Outboxes { by_name: Table<Text, Outbox>, visit_count: Int }
  // A visit that's over never becomes current again.
  claim every method {
    @visit_count >= old @visit_count and every visit: Visit {
      if @is_current(visit) {
        (old self).is_current(visit) or visit.number > old @visit_count
      }
    }
  }

pub fn Outboxes.new() -> Outboxes { Outboxes { by_name: Table(), visit_count: 0 } }

pub fn Outboxes.visit_tables(edit self, edit visitor: Visitor) { @by_name.visit(edit visitor) }

// What's waiting to be sent to that person, or none if they aren't connected.
pub spec fn Outboxes.of(self, name: Str) -> Outbox? { @by_name.get(name) }

// That person has been sent this line and nothing else, unless they've fallen too far behind.
pub spec fn was_told(was: Outboxes, now: Outboxes, name: Str, line: [u8]) -> Bool {
  was.of(name) is some(before)
    and now.of(name) is some(after)
    and (after.is_last or after.text == before.text + line + "\n")
}

pub fn Outboxes.is_current(self, visit: Visit) -> Bool {
  @by_name.get(visit.name)?.visit_number == visit.number
}

// Begins a visit with an empty outbox, and ends any other under that name.
pub fn Outboxes.open(edit self, name: Str) -> Visit {
  claim result.name == name and result.number == @visit_count == old @visit_count + 1
  claim every visit: Visit {
    if visit.name == name { @is_current(visit) == (visit == result) }
  }

  @visit_count += 1
  @by_name.put(name, Outbox { visit_number: @visit_count })
  Visit { name, number: @visit_count }
}

pub fn Outboxes.close(edit self, name: Str) { @by_name.remove(name) }

pub fn Outboxes.tell(edit self, name: Str, line: Str) {
  claim was_told(old self, self, name, line)
  claim every other: Text { other == name or @of(other) == (old self).of(other) }

  edit outbox = @by_name.at_to_edit(name)
  if outbox.is_last { return }
  outbox.is_last = outbox.text.size + line.size >= max_outbox_size
  outbox.text.add(if outbox.is_last { "! You fell too far behind.\n" } else { "{line}\n" })
}

pub fn Outboxes.tell_everyone(edit self, line: Str) {
  for name in @by_name.keys() { @tell(name, line) }
}

pub fn Outboxes.has_text_for(self, visit: Visit) -> Bool {
  not @is_current(visit) or not @by_name.at(visit.name).text.is_empty()
}

pub fn Outboxes.collect(edit self, visit: Visit) -> Outbox {
  // A visit is given what was sent to its own name, and once it's over, nothing more of that.
  claim if (old self).is_current(visit) {
    (old self).of(visit.name) == result
  } else {
    result.text == "You've come out somewhere else.\n"
      and result.is_last
      and identical(self, old self)
  }

  empty = Outbox { visit_number: visit.number }
  if not @is_current(visit) {
    return Outbox { ..empty, text: "You've come out somewhere else.\n", is_last: true }
  }

  replace(edit @by_name.at_to_edit(visit.name), empty)
}

test "an outbox that nobody empties stops growing" {
  var outboxes = Outboxes.new()
  visit = outboxes.open("Ann")
  for _ in 0..1000 { outboxes.tell("Ann", "x".repeat(1000)) }
  outbox = outboxes.collect(visit)
  expect outbox.is_last
  expect outbox.text.size < max_outbox_size + 100
  expect outbox.text.ends_with("x\n! You fell too far behind.\n")
}
