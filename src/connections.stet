// Joins the street to the outside world: a task for each connection, and one for the clock.
import clock { random_id }
import net
import rate_limit { Bucket, BucketLimit }
import shared_state { SharedState }
import tasks
import server/listener
import ./command { Refusal }
import ./game { max_children }
import ./knock { Knock, possible_knocks }
import ./outboxes { Visit }
import ./street { Luck, Street }

const max_line_size = 400
const max_silence = 30m

// A faster typist is slowed down, so that nobody can fill other people's outboxes.
const typing_pace = BucketLimit { n: 4, per: 1s, burst: 20 }

// Blank lines fill nobody's outbox. This rest only keeps a flood of them from hogging the
// processor.
const rest_after_blanks = 1ms

const street_changed = tasks.Notify.new()

pub shared port Shared = SharedState<Street>

pub const options: listener.Options = listener.Options {
  shutdown_timeout: 4s,
  files_per_connection: 0,
  limits: tasks.Limits { cpu: :per_slice(10s), memory: 32 << 20 },
}

// However a connection ends, its Guest is dropped, and that ends its visit.
unique type Guest { visit: Visit } cleanup leave(visit)

fn leave(visit: Visit) { change_street(street => street.leave(visit)) }

fn change_street<R: Owned, E>(change: pure fn(edit Street) -> R fails E) -> R {
  shared_state.change(Shared, (street, tx) => {
    tx.wake_all(street_changed)
    change(edit street)
  })
}

// Moves the game along. It never touches a socket, so no connection can hold it up.
pub fn keep_time() {
  while not tasks.is_canceled() {
    due = shared_state.read(Shared, street => street.due())
    delay = due.map(time => max(time - Clock.monotonic(), 0s)) else forever
    _ = street_changed.wait_until(
      delay,
      () => shared_state.read(Shared, street => street.due()) != due,
    )
    now = Clock.monotonic()
    change_street(street => street.tick(now))
  }
}

pub fn handle_connection(edit connection: listener.Connection) {
  connection.send("CALLED IN FOR SUPPER\nIt's raining, and the gutter is starting to run.\n")
  var pace = Bucket.full(typing_pace, Clock.monotonic())
  guest = Guest { visit: greet(edit connection, edit pace) }
  connection.idle_timeout = max_silence

  var is_staying = true
  loop {
    outbox = shared_state.change(Shared, (street, _) => street.outboxes.collect(guest.visit))
    connection.send(outbox.text)
    if outbox.is_last or not is_staying { return }

    connection.mark_idle()
    line = next_line(edit connection, guest.visit) else continue
    if line is :typed(bytes) and command.is_blank(bytes) {
      drop_blank_lines(edit connection)
    } else {
      wait_for_pace(edit connection, edit pace)
    }

    is_staying = obey(guest.visit, line) catch refusal {
      connection.send("! {refusal.reason}\n")
      true
    }
  }
}

type Line = typed(List<u8>) | too_long

// Returns none if there's something to send first, or the visit has ended.
fn next_line(edit connection: listener.Connection, visit: Visit) -> Line? {
  bytes = connection.read_line_or(
    max_line_size,
    street_changed,
    () => shared_state.read(Shared, street => street.outboxes.has_text_for(visit)),
  ) catch :too_long {
    return if skip_line(edit connection, visit) { some(:too_long) } else { none }
  }

  :typed(try bytes)
}

// Drops the rest of a line, which may never come. Returns false if the visit ends first.
fn skip_line(edit connection: listener.Connection, visit: Visit) -> Bool {
  loop {
    connection.skip(connection.buffered().find_or_end('\n'))
    ending = connection.read_line_or(
      max_line_size,
      street_changed,
      () => shared_state.read(Shared, street => not street.outboxes.is_current(visit)),
    ) catch :too_long {
      continue
    }

    return ending is not none
  }
}

// Asks for a name, or a name and its knock, until the street accepts one.
fn greet(edit connection: listener.Connection, edit pace: Bucket) -> Visit {
  loop {
    connection.send("What's your name?\n")
    connection.mark_idle()
    line = connection.read_line(max_line_size).utf8_lossy()
    if command.is_blank(line) {
      drop_blank_lines(edit connection)
    } else {
      wait_for_pace(edit connection, edit pace)
    }

    now = Clock.monotonic()
    return change_street(street => street.admit(command.parse_greeting(line), now)) catch refusal {
      connection.send("! {refusal.reason}\n")
      continue
    }
  }
}

// A blank line is outside the typing pace, and stands for all the blank ones that have arrived
// behind it, which this throws away.
fn drop_blank_lines(edit connection: listener.Connection) {
  while connection.buffered().cut('\n') is (next, some(_))
      and (next.strip_suffix("\r") else next).size <= max_line_size
      and command.is_blank(next) {
    connection.skip(next.size + 1)
  }

  rest(edit connection, rest_after_blanks)
}

fn wait_for_pace(edit connection: listener.Connection, edit pace: Bucket) {
  while pace.try_take(typing_pace, Clock.monotonic()) is :wait(delay) {
    rest(edit connection, delay)
  }
}

fn rest(edit connection: listener.Connection, delay: Duration) {
  connection.flush()
  if tasks.sleep(delay) is not :woke { fail listener.EndReason.aborted }
}

// Returns false if the line asks to leave.
fn obey(visit: Visit, line: Line) -> Bool fails Refusal {
  change_street(street => street.wake(visit))
  :typed(bytes) = line else fail Refusal { reason: "That line is too long." }
  typed = command.parse(bytes) else return true
  now = Clock.monotonic()
  luck = if typed is :start(_, _) { some(draw_luck()) } else { none }
  change_street(street => street.obey(visit, typed, now, luck))
  typed is not :quit
}

fn draw_luck() -> Luck {
  knocks = List.filled_by(max_children, _ => Knock(random_id(possible_knocks)))
  Luck { seed: Random.bytes(8).load_le64(0), knocks }
}

pub fn send_goodbye(socket: net.Conn, reason: listener.EndReason) {
  match reason {
    :full => _ = Net.write(socket, "! The street is full. Try again later.\n")
    :draining => _ = Net.write(socket, "The streetlights are on. Everybody in!\n")
    :idle => _ = Net.write(socket, "! You were quiet for so long that you wandered home.\n")
    :too_long => _ = Net.write(socket, "! That line is too long.\n")
    :stopped(_) | :closed | :aborted => {}
  }
}
