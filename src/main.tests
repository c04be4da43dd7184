// These tests run the real main on a simulated network and clock.
import json
import tasks
import server/scenarios { checkpoint, close, send_sigterm, wait, write_bytes }
import ./protocol

const welcome = `{"type":"welcome"}`

fn with_relay(scene: fn()) { scenarios.run(main, settings: ["--port", "8090"], scene) }

// Writes on the named connection, which stays open, and returns what arrives at once. That takes
// up to about 150 ms.
fn write(connection: Str, text: Str) -> Text {
  write_bytes(connection, text, 10ms).bytes().utf8_lossy().trim()
}

fn send(connection: Str, line: Str) -> Text { write(connection, "{line}\n") }

fn receive(connection: Str) -> Text { write(connection, "") }

fn is_closed(connection: Str) -> Bool { write_bytes(connection, "", 10ms).is_closed() }

fn code_of(line: Str) -> Text { json.parse(line).at("code").text() }

fn hello(name: Str, kind: Str = "fix", language: Str = "*", priority: Int = 0) -> Text {
  json.object()
    .put("type", "plugin")
    .put("name", name)
    .put("kinds", [kind])
    .put("languages", [language])
    .put("priority", priority)
    .finish()
}

// ## Joining

test "a plugin's name is its own until it leaves" with scenarios {
  with_relay(() => {
    expect send("first", hello("spell")) == welcome
    expect code_of(send("second", hello("spell"))) == "name_taken"
    wait(5m)
    expect code_of(send("third", hello("spell"))) == "name_taken"

    close("first")
    wait(10ms)
    expect send("fourth", hello("spell")) == welcome
  })
}

test "of plugins that ask for one name at once, one gets it" with scenarios {
  with_relay(() => {
    replies = simulate(only: [], () => tasks.map_index(3, i => {
      write_bytes("plugin-{i}", hello("spell") + "\n", 1s).bytes().utf8_lossy()
    }))

    expect replies.count(reply => reply.trim() == welcome) == 1
    expect replies.count(reply => reply.contains("name_taken")) == 2
  })
}

test "there's room for 32 plugins" with scenarios {
  with_relay(() => {
    for i in 0..32 { expect send("plugin-{i}", hello("plugin-{i}")) == welcome }
    expect code_of(send("extra", hello("extra"))) == "too_many_plugins"
  })
}

test "a bad first line closes the connection" with scenarios {
  with_relay(() => {
    line = each("hello", "", `{"type":"plugin","name":"spell"}`, `{"type":"welcome"}`)
    reply = write_bytes("stranger", "{line}\n{hello("spell")}\n", 1s)
    expect code_of(reply.bytes().utf8_lossy()) == "bad_message"
    expect reply.is_closed()
  })
}

test "a shutdown doesn't wait for an idle plugin" with scenarios {
  with_relay(() => {
    expect send("spell", hello("spell")) == welcome
    since = checkpoint()
    send_sigterm()
    expect since.exit_codes() == [0]
    expect checkpoint().at - since.at < 1000
    expect code_of(receive("spell")) == "shutting_down"
  })
}

// ## Documents

fn open(text: Str, document: Str = "a") -> Text {
  json.object()
    .put("type", "open")
    .put("document", document)
    .put("language", "prose")
    .put("version", 1)
    .put("text", text)
    .finish()
}

fn change(version: Int, start: Int, end: Int, text: Str, document: Str = "a") -> Text {
  json.object()
    .put("type", "change")
    .put("document", document)
    .put("version", version)
    .put("start", start)
    .put("end", end)
    .put("text", text)
    .finish()
}

fn join_editor(text: Str, connection: Str = "editor") {
  expect send(connection, `{"type":"editor"}` + "\n" + open(text)) == welcome
}

test "a document can be changed from when it's opened until it's closed" with scenarios {
  with_relay(() => {
    join_editor("é😀")
    expect send("editor", change(2, 2, 2, "abc")) == ""
    expect send("editor", change(3, 0, 5, "")) == ""
    expect send("editor", `{"type":"close","document":"a"}`) == ""
    expect send("editor", change(4, 0, 0, "x"))
      == `{"type":"error","code":"not_open","message":"that document isn't open","document":"a"}`
  })
}

test "a change that doesn't fit closes its document" with scenarios {
  with_relay(() => {
    join_editor("é😀")
    expect code_of(send("editor", change(2, 3, 3, "x"))) == "out_of_range"
    expect code_of(send("editor", change(3, 0, 0, "x"))) == "not_open"
    expect send("editor", open("again") + "\n" + change(2, 3, 3, "x")) == ""
  })
}

test "a backward or negative range closes the connection" with scenarios {
  with_relay(() => {
    join_editor("abc")
    reply = write_bytes("editor", change(2, each(-1, 2), 1, "x") + "\n", 1s)
    expect code_of(reply.bytes().utf8_lossy()) == "bad_message"
    expect reply.is_closed()
  })
}

test "editors don't see each other's documents" with scenarios {
  with_relay(() => {
    join_editor("abc")
    expect send("other", `{"type":"editor"}`) == welcome
    expect code_of(send("other", change(2, 0, 0, "x"))) == "not_open"
  })
}

test "an editor may have 1,000 documents open" with scenarios {
  with_relay(() => {
    join_editor("abc")
    expect send("editor", List.filled_by(999, i => open("", "{i}")).join("\n")) == ""
    expect code_of(send("editor", open("", "extra"))) == "too_many_documents"
    expect send("editor", open("again")) == ""
  })
}

// ## Requests

fn join_plugin(name: Str, kind: Str = "fix", language: Str = "*", priority: Int = 0) {
  expect send(name, hello(name, kind, language, priority)) == welcome
}

fn request(id: Int, start: Int, end: Int, deadline_ms: Int = 5000, regions: Str = "[]") -> Text {
  "\{\"type\":\"request\",\"id\":{id},\"document\":\"a\",\"kind\":\"fix\",\"start\":{start},"
    + "\"end\":{end},\"deadline_ms\":{deadline_ms},\"regions\":{regions}}"
}

fn answer(id: Int, edits: [(Int, Int, Str)]) -> Text {
  items = edits.map(((start, end, text)) => {
    json.object().put("start", start).put("end", end).put("text", text).finish()
  })

  "\{\"type\":\"answer\",\"id\":{id},\"edits\":[{items.join(",")}]}"
}

// Reads a plugin's next request, and answers it.
fn respond(plugin: Str, edits: [(Int, Int, Str)]) {
  id = json.parse(receive(plugin)).at("id").int()
  expect send(plugin, answer(id, edits)) == ""
}

fn reply_in(line: Str) -> protocol.Reply {
  :reply(reply) = json.decode<protocol.Outgoing>(line) else panic("not a reply: {line}")
  reply
}

fn edits_in(line: Str) -> List<Text> {
  reply_in(line).combined.value.edits
    .map(each => "{each.source} {each.start}..{each.end} {each.text}")
}

fn statuses_in(line: Str) -> List<Text> {
  reply_in(line).combined.value.plugins.map(each => "{each.name} {each.status.name}")
}

test "answers are merged, shifted past typing, and named" with scenarios {
  with_relay(() => {
    join_plugin("spell", priority: 1)
    join_plugin("style")
    join_editor("teh cat  sat")
    expect send("editor", request(7, 0, 12)) == ""
    expect send("editor", change(2, 0, 0, "😀 ") + "\n" + change(3, 12, 13, "i")) == ""
    respond("style", [(0, 1, "T"), (7, 9, " "), (9, 12, "sits")])
    expect receive("editor") == ""
    respond("spell", [(0, 3, "the")])

    expect receive("editor")
      == `{"type":"reply","id":7,"document":"a","version":3,"edits":[`
        + `{"source":"spell","start":2,"end":5,"text":"the"},`
        + `{"source":"style","start":9,"end":11,"text":" "}],"hints":[],"set_aside":[`
        + `{"suggestion":{"source":"style","start":2,"end":3,"text":"T"},"collides_with":"spell"}],`
        + `"plugins":[{"name":"spell","status":"answered","stale":0,"outside":0},`
        + `{"name":"style","status":"answered","stale":1,"outside":0}]}`
    wait(10s)
    expect receive("editor") == ""
  })
}

test "a plugin hears only of requests about what it covers" with scenarios {
  with_relay(() => {
    join_plugin("black", language: "python")
    join_plugin("spell", language: "prose")
    join_plugin("words", kind: "complete")
    join_editor("run x=1 now")
    regions = `[{"start":4,"end":7,"language":"python"}]`
    expect send("editor", request(7, 5, 6, regions: regions)) == ""
    expect receive("spell") == "" and receive("words") == ""
    expect receive("black")
      == `{"type":"request","id":1,"kind":"fix","document":"a","start":5,`
        + `"end":6,"regions":`
        + regions
        + `,"deadline_ms":5000,"text":"run x=1 now"}`

    expect send("spell", answer(1, [(0, 3, "unasked")])) == ""
    expect send("black", answer(1, [(5, 6, " = "), (0, 3, "Run")])) == ""
    expect edits_in(receive("editor")) == ["black 5..6  = "]
  })
}

test "a request that no plugin covers is answered at once" with scenarios {
  with_relay(() => {
    join_editor("abc")
    expect statuses_in(send("editor", request(1, 0, 3))).is_empty()
  })
}

// ## Deadlines

// A read in a scene returns some time after its bytes arrive. `lag_ms` is that time, as measured on
// a request that's refused at once.
data Stopwatch { started_ms: Int, lag_ms: Int }

fn start_stopwatch() -> Stopwatch {
  before = checkpoint().at
  expect code_of(send("editor", request(0, 0, 1 << 30))) == "out_of_range"
  Stopwatch { started_ms: checkpoint().at, lag_ms: checkpoint().at - before }
}

// Waits for the editor's next line. A scene resumes each task up to a millisecond late.
fn Stopwatch.expect_line_at(self, ms: Int) -> Text {
  line = write_bytes("editor", "", 100s).bytes().utf8_lossy()
  elapsed_ms = checkpoint().at - @started_ms - @lag_ms
  expect ms - 2 <= elapsed_ms <= ms + 2
  line
}

test "a silent plugin holds a reply until its deadline and no longer" with scenarios {
  with_relay(() => {
    join_plugin("quick")
    join_plugin("silent")
    join_editor("teh")
    stopwatch = start_stopwatch()
    expect send("editor", request(1, 0, 3, deadline_ms: 2000)) == ""
    respond("quick", [(0, 3, "the")])
    line = stopwatch.expect_line_at(2000)
    expect edits_in(line) == ["quick 0..3 the"]
    expect statuses_in(line) == ["quick answered", "silent timed_out"]

    respond("silent", [(0, 3, "too late")])
    expect receive("editor") == ""
  })
}
