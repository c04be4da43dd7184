// Checks the built relay on real sockets.
import exec
import net
import settings

fn main() {
  program = Env.get("PROGRAM") else panic("PROGRAM isn't set")
  port = settings.port("PORT") else panic("PORT isn't set")
  command = exec.any_program(program, ["--port", "{port}"])
  :started(relay) = exec.start(command, exec.Start { output: :pipe, error: :inherit })
    else panic("the relay didn't start")
  if Exec.stream(relay, :output)?.next() is none { panic("the relay didn't start") }

  plugin = net.connect("127.0.0.1", port)
  plugin.add((`{"type":"plugin","name":"spell","kinds":[],"languages":[]}` + "\n").bytes)
  if not (plugin.next() else []).contains("welcome") { panic("no welcome") }

  if exec.stop(relay, :term, 10s) is not :exited(0) { panic("the relay didn't stop cleanly") }
}
