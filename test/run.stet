// Tries the built server over real sockets, at its largest: a full street, the longest names and
// lines, a whole game and a whole week of eight, a player who comes back, the longest `who`, and
// floods of blank lines. The program's path is in PROGRAM, and a free port in PORT.
import exec
import net
import settings
import tasks

const max_people = 32
const max_line_size = 400

// Reads until `wanted` has arrived, and returns all that was read.
fn read_until(client: net.Conn, wanted: Str) -> Text {
  var text = ""
  while not text.contains(wanted) {
    text.add((client.next() else panic("the server hung up before it sent {wanted}")).utf8_lossy())
  }

  text
}

fn name_of(index: Int) -> Text {
  "Children{Char(u8(97 + index / 8))}{Char(u8(97 + index % 8))}"
}

// Runs a server with those flags while `visit` talks to it.
fn with_server<E>(flags: [Text], visit: fn(net.Port) fails E) {
  program = Env.get("PROGRAM") else panic("PROGRAM isn't set")
  port = settings.port("PORT") else panic("PORT isn't set")
  arguments: List<Text> = ["--listen", "127.0.0.1:{port}"]
  command = exec.any_program(program, arguments + flags)
  :started(server) = exec.start(command, exec.Start { output: :pipe, error: :inherit })
    else panic("the server didn't start")
  if Exec.stream(server, :output)?.next() is none { panic("the server didn't start") }

  visit(port)
  if exec.stop(server, :term, 10s) is not :exited(0) { panic("the server didn't stop cleanly") }
}

// Connects, answers "What's your name?", and reads until `wanted`.
fn come_out(port: net.Port, greeting: Str, wanted: Str) -> net.Conn {
  client = net.connect("127.0.0.1", port)
  client.add("{greeting}\n".bytes)
  _ = read_until(client, wanted)
  client
}

fn fill_street(port: net.Port) -> List<net.Conn> {
  var clients = List<net.Conn>()
  for index in 0..max_people { clients.push(come_out(port, name_of(index), "Hello")) }
  _ = come_out(port, name_of(max_people), "The street is full")
  clients
}

fn play_a_game(port: net.Port) {
  var clients = fill_street(port)
  speech = "say ".pad_end(max_line_size, 'x')
  for client in clients { client.add("{speech}\n{speech}\n".bytes) }

  // One player drops out, and the others never choose.
  clients[0].add("start\n".bytes)
  _ = read_until(clients[0], "=== TURN 1 ===")
  _ = clients.remove(0)

  for client in clients {
    text = read_until(client, "the biggest puddle")
    if text.count(" says: xxx") != 2 * max_people { panic("some talk went missing") }
    if text.count(" goes in with ") != 8 { panic("not every child was called in") }
  }
}

fn play_a_week(port: net.Port) {
  var clients = fill_street(port)

  // One player drops out, and another fibs to their stand-in.
  clients[0].add("week\n".bytes)
  _ = read_until(clients[0], "=== MONDAY ===")
  _ = clients.remove(0)
  fibber = clients.remove(0)
  _ = read_until(fibber, "has gone.")
  fibber.add("whisper {name_of(0)} you go on {Int.max_value()}\n".bytes)
  if read_until(fibber, " the week!").count("You fibbed") != 1 { panic("the fib didn't come out") }

  for client in clients {
    text = read_until(client, " the week!")
    if text.count(" goes in with ") != 5 * 8 { panic("not every child was called in every day") }
    if text.contains("You fibbed") { panic("someone else was told of the fib") }
  }
}

// A player drops out of a full street and comes back, and then does so again while still connected.
fn come_back(port: net.Port) {
  var clients = fill_street(port)
  clients[0].add("start\n".bytes)
  opening = read_until(clients[0], "=== TURN 1 ===")
  greeting = (opening.cut_text("and type: ").1 else panic("there was no knock")).cut('\n').0
  _ = clients.remove(0)
  _ = read_until(clients[0], "A stand-in takes over")
  _ = tasks.sleep(2s)  // Filling the street used up the arrivals.

  _ = come_out(port, name_of(max_people), "The street is full")
  first = come_out(port, greeting, "(you)")
  second = come_out(port, greeting.lower_ascii(), "(you)")
  _ = read_until(first, "You've come out somewhere else.\n")
  if first.next() is not none { panic("the old connection wasn't closed") }

  second.add("pack\n".bytes)
  for client in clients {
    if read_until(client, " has chosen.").count(" is back.") != 2 { panic("a return wasn't told") }
  }
}

// Seven of the eight players drop out, and all their stand-ins call the last one a liar.
fn ask_who(port: net.Port) {
  var clients = fill_street(port)
  asker = clients.remove(0)
  asker.add("start\n".bytes)
  _ = read_until(asker, "=== TURN 1 ===")
  for index in 1..8 {
    _ = clients.remove(0)
    _ = read_until(asker, "A stand-in takes over as {name_of(index)}.\n")
  }

  for line in reply_to_who(asker).lines() {
    [name, "is", .., about] = line.words().list() else continue
    asker.add("whisper {name} {about.trim_suffix(".")} goes on 1\n".bytes)
    _ = read_until(asker, "Liar!")
  }

  if reply_to_who(asker).count(" isn't talking to {name_of(0)}.\n") != 7 {
    panic("a stand-in's quarrel wasn't shown")
  }

  for client in clients {
    text = reply_to_who(client)
    if text.count(" is a stand-in, and knows about ") != 7 { panic("a stand-in wasn't listed") }
    if text.contains("isn't talking") { panic("a watcher was shown a quarrel") }
  }
}

// The refusal of the second line marks the end of the reply.
fn reply_to_who(client: net.Conn) -> Text {
  client.add("who\nsay\n".bytes)
  read_until(client, "! Say what?")
}

// Sends a line, whose answer has to come within a second.
fn expect_promptly(client: net.Conn, line: Str, answer: Str) {
  outcome = tasks.within(1s, () => {
    client.add("{line}\n".bytes)
    read_until(client, answer)
  })

  if outcome is not :whole(_) { panic("{answer} took over a second") }
}

// Thirty people send blank lines without end, while one talks and chooses and another comes out.
fn flood_with_blank_lines(port: net.Port) {
  ann = come_out(port, "Ann", "Hello")
  var flooders = List<net.Conn>()
  for index in 2..max_people { flooders.push(come_out(port, name_of(index), "Hello")) }
  blanks = "\n".repeat(100_000)

  tasks.cancel_when(
    () => {
      expect_promptly(ann, "start", "=== TURN 1 ===")
      for _ in 0..10 {
        _ = tasks.sleep(100ms)
        expect_promptly(ann, "who", "On the street")
      }

      expect_promptly(net.connect("127.0.0.1", port), "{blanks}Bob", "Hello, Bob.")
      expect_promptly(ann, "{blanks}poke mine", "You'll poke")
    },
    () => {
      _ = tasks.map_index(flooders.size, index => {
        loop {
          flooders[index].add(blanks.bytes) catch _ { break }
        }
      })
    },
  )
}

fn main() {
  with_server(["--turn", "200ms", "--pause", "5ms"], play_a_game)
  with_server(["--turn", "200ms", "--pause", "5ms"], play_a_week)
  with_server([], come_back)
  with_server([], ask_who)
  with_server([], flood_with_blank_lines)
}
