// The life of a knock. It's given when its owner is first dealt in, lets them back for as long as
// their name is taken, and is forgotten once the name is free. No other file changes `knocks`.
part of street

// `fresh` has a knock for each of the players, in case they have none.
fn Street.give_knocks(edit self, players: [Text], fresh: [Knock]) {
  proved require every player in players { @people.has(player) }

  for child, player in players { @give_knock(player, fresh[child]) }
}

// Someone who has a knock already is told that one, since their connection may be dead.
fn Street.give_knock(edit self, name: Str, fresh: Knock) {
  proved require @people.has(name)

  // That person is sent their own knock, and nobody else is sent anything.
  claim @knocks.get(name) is some(knock)
    and was_told(old @outboxes, @outboxes, name, knock.reminder(name))

  claim every other: Text {
    other == name or @outboxes.of(other) == (old @outboxes).of(other)
  }

  @outboxes.tell(name, @knocks.get_or_insert(name, fresh).reminder(name))
}

fn Street.is_knock_of(self, name: Str, typed: Str) -> Bool {
  @knocks.get(name)?.matches(typed) == true
}

fn Street.is_anyones_knock(self, typed: Str) -> Bool {
  @knocks.any((_, knock) => knock.matches(typed))
}

// A knock lets its owner back even into a full street, so a place is kept for each owner who's
// away. Counting the seats that stand-ins have would also count those that never had a player.
fn Street.places_kept(self) -> Int { @knocks.count((owner, _) => not @people.has(owner)) }

// This follows whatever can free a name: a person's going, or a game's end. It can't be a method,
// since the street's claim about its knocks doesn't hold until it's done.
fn forget_free_knocks(edit knocks: Map<Text, Knock>, people: [Text], evening: Evening?) {
  knocks.retain((owner, _) => {
    people.has(owner) or (evening is some(tonight) and tonight.names.has(owner))
  })
}
