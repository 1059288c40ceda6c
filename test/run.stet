// Tries the built server over real sockets, at its largest: a full street, the longest names and
// lines, and a whole game of eight. The program's path is in PROGRAM, and a free port in PORT.
import exec
import net
import settings

const max_people = 32
const max_line_size = 400

// Reads until `wanted` has arrived, and returns all that was read.
fn read_until(client: net.Conn, wanted: Str) -> Text {
  var text = ""
  while not text.contains(wanted) {
    text.add((client.next() else panic("the server hung up before it sent {wanted}")).utf8_lossy())
  }

  text
}

fn name_of(index: Int) -> Text {
  "Children{Char(u8(97 + index / 8))}{Char(u8(97 + index % 8))}"
}

fn main() {
  program = Env.get("PROGRAM") else panic("PROGRAM isn't set")
  port = settings.port("PORT") else panic("PORT isn't set")
  command =
    exec.any_program(program, ["--listen", "127.0.0.1:{port}", "--turn", "200ms", "--pause", "5ms"])
  :started(server) = exec.start(command, exec.Start { output: :pipe, error: :inherit })
    else panic("the server didn't start")
  if Exec.stream(server, :output)?.next() is none { panic("the server didn't start") }

  var clients = List<net.Conn>()
  for index in 0..=max_people {
    client = net.connect("127.0.0.1", port)
    client.add("{name_of(index)}\n".bytes)
    _ = read_until(client, if index < max_people { "Hello" } else { "The street is full" })
    if index < max_people { clients.push(client) }
  }

  speech = "say ".pad_end(max_line_size, 'x')
  for client in clients { client.add("{speech}\n{speech}\n".bytes) }

  // One player drops out, and the others never choose.
  clients[0].add("start\n".bytes)
  _ = read_until(clients[0], "=== TURN 1 ===")
  _ = clients.remove(0)

  for client in clients {
    text = read_until(client, "the biggest puddle")
    if text.count(" says: xxx") != 2 * max_people { panic("some talk went missing") }
    if text.count(" goes in with ") != 8 { panic("not every child was called in") }
  }

  if exec.stop(server, :term, 10s) is not :exited(0) { panic("the server didn't stop cleanly") }
}
