// A short check of the built server, on real sockets. It needs the program's path in PROGRAM, and a
// free port in PORT.
import exec
import net
import settings
import unix

fn main() {
  program = Env.get("PROGRAM") else panic("PROGRAM isn't set")
  port = settings.port("PORT") else panic("PORT isn't set")
  command = exec.any_program(program, ["--listen", "127.0.0.1:{port}"])
  producers = exec.EnvVar { name: "PRODUCER_TOKENS", value: "pat:pat-0123456789abcdef" }
  volunteers = exec.EnvVar { name: "VOLUNTEER_TOKENS", value: "ann:ann-0123456789abcdef" }
  :started(server) = exec.start(command, exec.Start {
    output: :pipe,
    error: :inherit,
    settings: [volunteers, producers],
  }) else panic("the server didn't start")

  if Exec.stream(server, :output)?.next() is none { panic("the server didn't start") }

  var clients = List<net.Conn>(), places = List<Int>()
  for _ in 0..100 { clients.push(net.connect("127.0.0.1", port)) }
  for client in clients { client.add("call\n".bytes) }
  for client in clients {
    reply = (client.next() else []).utf8_lossy()
    places.push(reply.trim().trim_prefix("holding ").to_int() else panic("not on hold"))
  }

  if places.sorted() != List.filled_by(100, i => i + 1) { panic("wrong places") }

  // On Windows, :term is a kill.
  stopped = exec.stop(server, :term, 10s)
  if stopped is not :exited(0) and Process.system() is not :windows {
    panic("the server didn't stop cleanly")
  }
}
