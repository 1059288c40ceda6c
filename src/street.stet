// Everyone who is connected, what they say to each other, and the game that they're playing.
// This file has the street's state and what always holds of it, and its parts have the rules.
import random
import rate_limit { Bucket, BucketLimit }
import shared_state { Visitor }
import ./choice
import ./command { Command, Greeting, Refusal, Verb }
import ./deal
import ./evening { Evening, Pace, Span }
import ./game
import ./gossip
import ./knock { Knock, knock_size }
import ./outboxes { Outboxes, Visit, was_told }
import ./screens

part street/arrivals, street/commands, street/clock, street/knocks

pub type Street {
  people: List<Text>,        // in line for the next game, with those who've waited longest first
  evening: Evening?,         // between a week's evenings, the one that's just over
  knocks: Map<Text, Knock>,  // by name, for those who've been dealt in since they came out
  pace: Pace,
  arrivals: Bucket,
  pub outboxes: Outboxes,
}
  // Only the clock moves a game along. Nobody who comes, goes or types can replace it or hold it
  // up. `obey` has its own claim, since it can replace a week that all its players have left.
  claim every method except [tick, open_tomorrow, obey, start] {
    if old @evening is some(was) and @evening is some(now) { stands_still(was, now) }
  }

  claim every method except [tick, end_evening, open_tomorrow, leave, call_off, end_game] {
    old @evening is none or @evening is not none
  }

  // A stand-in never plays the seat of a person who's here.
  claim if @evening is some(evening) {
    every name in @people {
      if evening.seat_of(name) is some(child) { not evening.is_stand_in(child) }
    }
  }

  // A knock is gone once its name is free, so it can't be used on the next person with that name.
  claim every name, _ in @knocks {
    @people.has(name) or (@evening is some(evening) and evening.names.has(name))
  }

  // Whoever is connected keeps the knock that they have.
  claim every method {
    every name in @people {
      if (old @knocks).has(name) { @knocks.get(name) == (old @knocks).get(name) }
    }
  }

  // So does whoever has a seat. `obey` has its own claim, since a new game has new seats.
  claim every method except [obey, start] {
    if @evening is some(evening) {
      every name in evening.names {
        if (old @knocks).has(name) { @knocks.get(name) == (old @knocks).get(name) }
      }
    }
  }

// Nothing has moved: the game, the week's totals, the turn's deadline, or the next evening's time.
spec fn stands_still(was: Evening, now: Evening) -> Bool {
  identical(now.game, was.game)
    and now.week == was.week
    and now.deadline() == was.deadline()
    and now.is_over() == was.is_over()
    and if was.is_over() { now.due() == was.due() }
}

pub fn Street.new(pace: Pace, now: MonotonicTime) -> Street {
  arrivals = Bucket.full(arrival_pace, now)
  Street { people: [], evening: none, knocks: Map(), pace, arrivals, outboxes: Outboxes.new() }
}

pub fn Street.visit_tables(edit self, edit visitor: Visitor) {
  @outboxes.visit_tables(edit visitor)
}

fn Street.seat_of(self, name: Str) -> Size? {
  claim if result is some(child) { @evening is some(evening) and evening.names[child] == name }

  (try @evening).seat_of(name)
}

// A seat's name stays taken until its game ends, or anyone could claim its news and its dam.
fn Street.has_name(self, name: Str) -> Bool { @people.has(name) or @seat_of(name) is not none }

// A game is on, and none of its players is connected. Only a week carries on like that.
fn Street.is_deserted(self) -> Bool {
  @evening is some(evening) and not evening.names.any(player => @people.has(player))
}

fn Street.end_game(edit self) {
  @evening = none
  forget_free_knocks(edit @knocks, @people, @evening)
}

// Everyone is invited to start another game, unless one is about to replace this.
fn Street.call_off(edit self, is_replaced: Bool = false) {
  @end_game()
  invitation = if is_replaced { "" } else { "\n{screens.porch}" }
  @outboxes.tell_everyone("All the players have gone, so that game is off.{invitation}")
}

fn Street.roll_call(self) -> Text { "On the street: {@people.join(", ")}." }
