// Tries the built server over real sockets. Its path is in PROGRAM, and a free port in PORT.
import exec
import net
import settings

// Reads until `wanted` has arrived, and returns all that was read.
fn read_until(client: net.Conn, wanted: Str) -> Text {
  var text = ""
  while not text.contains(wanted) {
    text.add((client.next() else panic("the server hung up before it sent {wanted}")).utf8_lossy())
  }

  text
}

fn main() {
  program = Env.get("PROGRAM") else panic("PROGRAM isn't set")
  port = settings.port("PORT") else panic("PORT isn't set")
  command = exec.any_program(program, ["--listen", "127.0.0.1:{port}"])
  :started(server) = exec.start(command, exec.Start { output: :pipe, error: :inherit })
    else panic("the server didn't start")
  if Exec.stream(server, :output)?.next() is none { panic("the server didn't start") }

  client = net.connect("127.0.0.1", port)
  client.add("ann\nsay hello\n".bytes)
  _ = read_until(client, "Ann says: hello")

  if exec.stop(server, :term, 10s) is not :exited(0) { panic("the server didn't stop cleanly") }
}
