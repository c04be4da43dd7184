// Plays editors and plugins. Each has a connection of its own, which goes by its name.
import server/scenarios { write_bytes, write_bytes_until }
import /src/main
import ./messages { Edit, answer, change, editor_hello, hello, id_in, open, request, welcome }

// Runs the real main on a simulated network and clock.
pub fn with_relay(scene: fn()) {
  scenarios.run(main.main, settings: ["--port", "8090"], scene)
}

// Writes on the named connection, which stays open, and returns what arrives at once. That takes
// up to about 150 ms.
pub fn write(connection: Str, text: Str) -> Text {
  write_bytes(connection, text, 10ms).bytes().utf8_lossy().trim()
}

pub fn send(connection: Str, line: Str) -> Text { write(connection, "{line}\n") }

pub fn receive(connection: Str) -> Text { write(connection, "") }

// Writes `text`, and then reads on through any pauses until `count` lines have arrived.
pub fn read_lines(connection: Str, text: Str, count: Int) -> List<Text> {
  reply = write_bytes_until(
    connection,
    text,
    30s,
    so_far => so_far.bytes().count(byte => byte == '\n') >= count,
  )
  reply.bytes().utf8_lossy().lines().map(line => copy line)
}

pub fn join_editor(text: Str, connection: Str = "editor") {
  expect send(connection, editor_hello() + "\n" + open(text)) == welcome
}

pub fn join_plugin(name: Str, kind: Str = "fix", language: Str = "*", priority: Int = 0) {
  expect send(name, hello(name, kind, language, priority)) == welcome
}

// Asks about the whole of a new document, and then types `typed` at `at`.
pub fn ask_about(text: Str, typed: Str = "", at: Int = 0, regions: Str = "[]") {
  join_editor(text)
  expect send("editor", request(1, 0, text.size, regions: regions)) == ""
  if not typed.is_empty() { expect send("editor", change(2, at, at, typed)) == "" }
}

// Reads a plugin's next request, and answers it.
pub fn respond(plugin: Str, edits: [Edit], groups: [Text] = [], hints: [Edit] = []) {
  id = id_in(receive(plugin))
  expect send(plugin, answer(id, edits, groups, hints)) == ""
}
