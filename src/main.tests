// These tests run the real main on a simulated network and clock.
import json
import tasks
import server/scenarios { checkpoint, close, send_sigterm, wait, write_bytes }

const welcome = `{"type":"welcome"}`

fn with_relay(scene: fn()) { scenarios.run(main, settings: ["--port", "8090"], scene) }

// Writes on the named connection, which stays open, and returns what arrives at once. That takes
// up to 110 ms.
fn write(connection: Str, text: Str) -> Text {
  write_bytes(connection, text, 10ms).bytes().utf8_lossy().trim()
}

fn send(connection: Str, line: Str) -> Text { write(connection, "{line}\n") }

fn receive(connection: Str) -> Text { write(connection, "") }

fn is_closed(connection: Str) -> Bool { write_bytes(connection, "", 10ms).is_closed() }

fn code_of(line: Str) -> Text { json.parse(line).at("code").text() }

fn hello(name: Str, kind: Str = "fix", language: Str = "*", priority: Int = 0) -> Text {
  json.object()
    .put("type", "plugin")
    .put("name", name)
    .put("kinds", [kind])
    .put("languages", [language])
    .put("priority", priority)
    .finish()
}

// ## Joining

test "a plugin's name is its own until it leaves" with scenarios {
  with_relay(() => {
    expect send("first", hello("spell")) == welcome
    expect code_of(send("second", hello("spell"))) == "name_taken"
    wait(5m)
    expect code_of(send("third", hello("spell"))) == "name_taken"

    close("first")
    wait(10ms)
    expect send("fourth", hello("spell")) == welcome
  })
}

test "of plugins that ask for one name at once, one gets it" with scenarios {
  with_relay(() => {
    replies = simulate(only: [], () => tasks.map_index(3, i => {
      write_bytes("plugin-{i}", hello("spell") + "\n", 1s).bytes().utf8_lossy()
    }))

    expect replies.count(reply => reply.trim() == welcome) == 1
    expect replies.count(reply => reply.contains("name_taken")) == 2
  })
}

test "there's room for 32 plugins" with scenarios {
  with_relay(() => {
    for i in 0..32 { expect send("plugin-{i}", hello("plugin-{i}")) == welcome }
    expect code_of(send("extra", hello("extra"))) == "too_many_plugins"
  })
}

test "a bad first line closes the connection" with scenarios {
  with_relay(() => {
    line = each("hello", "", `{"type":"plugin","name":"spell"}`, `{"type":"welcome"}`)
    reply = write_bytes("stranger", "{line}\n{hello("spell")}\n", 1s)
    expect code_of(reply.bytes().utf8_lossy()) == "bad_message"
    expect reply.is_closed()
  })
}

test "a shutdown doesn't wait for an idle plugin" with scenarios {
  with_relay(() => {
    expect send("spell", hello("spell")) == welcome
    since = checkpoint()
    send_sigterm()
    expect since.exit_codes() == [0]
    expect checkpoint().at - since.at < 1000
    expect code_of(receive("spell")) == "shutting_down"
  })
}

// ## Documents

fn open(text: Str, document: Str = "a") -> Text {
  json.object()
    .put("type", "open")
    .put("document", document)
    .put("language", "prose")
    .put("version", 1)
    .put("text", text)
    .finish()
}

fn change(version: Int, start: Int, end: Int, text: Str, document: Str = "a") -> Text {
  json.object()
    .put("type", "change")
    .put("document", document)
    .put("version", version)
    .put("start", start)
    .put("end", end)
    .put("text", text)
    .finish()
}

fn join_editor(text: Str, connection: Str = "editor") {
  expect send(connection, `{"type":"editor"}` + "\n" + open(text)) == welcome
}

test "a document can be changed from when it's opened until it's closed" with scenarios {
  with_relay(() => {
    join_editor("é😀")
    expect send("editor", change(2, 2, 2, "abc")) == ""
    expect send("editor", change(3, 0, 5, "")) == ""
    expect send("editor", `{"type":"close","document":"a"}`) == ""
    expect send("editor", change(4, 0, 0, "x"))
      == `{"type":"error","code":"not_open","message":"that document isn't open","document":"a"}`
  })
}

test "a change that doesn't fit closes its document" with scenarios {
  with_relay(() => {
    join_editor("é😀")
    expect code_of(send("editor", change(2, 3, 3, "x"))) == "out_of_range"
    expect code_of(send("editor", change(3, 0, 0, "x"))) == "not_open"
    expect send("editor", open("again") + "\n" + change(2, 3, 3, "x")) == ""
  })
}

test "a backward or negative range closes the connection" with scenarios {
  with_relay(() => {
    join_editor("abc")
    reply = write_bytes("editor", change(2, each(-1, 2), 1, "x") + "\n", 1s)
    expect code_of(reply.bytes().utf8_lossy()) == "bad_message"
    expect reply.is_closed()
  })
}

test "editors don't see each other's documents" with scenarios {
  with_relay(() => {
    join_editor("abc")
    expect send("other", `{"type":"editor"}`) == welcome
    expect code_of(send("other", change(2, 0, 0, "x"))) == "not_open"
  })
}

test "an editor may have 1,000 documents open" with scenarios {
  with_relay(() => {
    join_editor("abc")
    expect send("editor", List.filled_by(999, i => open("", "{i}")).join("\n")) == ""
    expect code_of(send("editor", open("", "extra"))) == "too_many_documents"
    expect send("editor", open("again")) == ""
  })
}
