// Everyone who is connected, and what they say to each other.
import shared_state { Visitor }
import ./command { Command, Refusal }
import ./outboxes { Outboxes }

pub const max_people = 32

data Person { name: Text }

pub type Street { people: List<Person>, pub outboxes: Outboxes }

pub fn Street.new() -> Street { Street { people: [], outboxes: Outboxes.new() } }

pub fn Street.visit_tables(edit self, edit visitor: Visitor) {
  @outboxes.visit_tables(edit visitor)
}

fn Street.is_connected(self, name: Str) -> Bool { @people.any(person => person.name == name) }

pub fn Street.join(edit self, name: Str) fails Refusal {
  if @is_connected(name) {
    fail Refusal { reason: "{name} is taken. Try another name." }
  }

  if @people.size >= max_people {
    fail Refusal { reason: "The street is full. Try again later." }
  }

  @outboxes.tell_everyone("{name} comes out.")
  @people.push(Person { name })
  @outboxes.open(name)
  @outboxes.tell(name, "Hello, {name}. {@roll_call()}")
}

pub fn Street.leave(edit self, name: Str) {
  @people.retain(person => person.name != name)
  @outboxes.close(name)
  @outboxes.tell_everyone("{name} has gone.")
}

pub fn Street.obey(edit self, name: Str, command: Command) fails Refusal {
  match command {
    :say(message) => @outboxes.tell_everyone("{name} says: {message}")
    :whisper(listener, message) => @whisper(name, listener, message)
    :who => @outboxes.tell(name, @roll_call())
    :quit => @outboxes.tell(name, "Bye. Wipe your feet.")
  }
}

fn Street.whisper(edit self, name: Str, listener: Str, message: Str) fails Refusal {
  if listener == name { fail Refusal { reason: "You mutter to yourself." } }
  if not @is_connected(listener) { fail Refusal { reason: "There's no {listener} here." } }
  @outboxes.tell(name, "You whisper to {listener}: {message}")
  @outboxes.tell(listener, "{name} whispers: {message}")
}

fn Street.roll_call(self) -> Text {
  "On the street: {@people.map(person => person.name).join(", ")}."
}
