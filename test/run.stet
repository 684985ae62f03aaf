// A check of the built server, for what a simulation can't show: real sockets, time and size.
import exec
import io
import net
import settings

fn main() {
  program = Env.get("PROGRAM") else panic("PROGRAM isn't set")
  port = settings.port("PORT") else panic("PORT isn't set")
  strip = `{"feed_ma": 16000, "breakers": [{"rating_ma": 10000, "outlets": 8}]}`
  io.save("rack.json", "\{\"a\": {strip}, \"b\": {strip}, \"machines\": []}")

  command = exec.any_program(program, ["--rack", "rack.json", "--listen", "127.0.0.1:{port}"])
  :started(server) = exec.start(command, exec.Start { output: :pipe, error: :inherit })
    else panic("the server didn't start")
  if Exec.stream(server, :output)?.next() is none { panic("the server didn't start") }

  client = net.connect("127.0.0.1", port)
  client.add("status a1.1\n".bytes)
  if not (client.next() else []).ends_with("OK\n") { panic("no status") }

  if exec.stop(server, :term, 10s) is not :exited(0) { panic("the server didn't stop cleanly") }
}
