// Several editors and plugins at once.
import json
import tasks
import server/scenarios { write_bytes }
import ./messages { answer, change, editor_hello, edits_in, open, reply_in, request }
import ./peers { join_editor, join_plugin, read_lines, receive, send, with_relay }

// All that one editor is sent, while another has a document called "a" or has nothing.
fn transcript_beside(secret: Str?) -> List<Text> {
  var transcript = List<Text>()
  with_relay(() => {
    join_plugin("silent")
    if secret is some(text) {
      join_editor(text, "ann")
      expect send("ann", List.filled_by(128, id => request(id, 0, 3, 60_000)).join("\n")) == ""
    }

    lines = [
      editor_hello(),
      request(1, 0, 0),
      change(2, 0, 0, "x"),
      `{"type":"close","document":"a"}`,
      open("mine"),
      request(1, 0, 5),
      request(1, 0, 4, deadline_ms: 0),
      request(2, 0, 4),
      open("again"),
    ]
    for line in lines { transcript.push(send("bob", line)) }
    if secret is not none { expect receive("ann") == "" }
  })

  transcript
}

test "nothing that an editor is sent depends on another's documents or requests" with scenarios {
  alone = transcript_beside(none)
  expect alone.count(line => not line.is_empty()) == 6
  expect transcript_beside("Ann's diary") == alone
}

// Plays a plugin that puts the first word of each of two documents in brackets.
fn bracket_first_words(name: Str) {
  answers = read_lines(name, "", 2).map(line => {
    asked = json.parse(line)
    word = asked.at("text").text()[..3]
    answer(asked.at("id").int(), [(0, 3, "[{word}]")]) + "\n"
  })

  _ = write_bytes(name, answers.join(""), 10ms)
}

// Plays an editor that types at the start while its request is out, and checks the reply against
// whichever version it names.
fn ask_and_type(name: Str) {
  early = write_bytes(name, request(1, 0, 3, deadline_ms: 20_000) + "\n", 1ms).bytes().utf8_lossy()
  late = read_lines(name, change(2, 0, 0, "..") + "\n", if early.is_empty() { 1 } else { 0 })
  line = early + late.join("\n")
  at = if reply_in(line).version == 2 { 2 } else { 0 }
  expect edits_in(line) == ["first {at}..{at + 3} [{name}]"]
  expect reply_in(line).combined.value.set_aside.map(each => each.suggestion.source) == ["second"]
}

test "editors and plugins that act at once each get what's theirs" with scenarios {
  with_relay(() => {
    join_plugin("first")
    join_plugin("second")
    join_editor("ann", "ann")
    join_editor("bob", "bob")
    simulate(only: [], () => {
      _ = tasks.all(
        () => ask_and_type("ann"),
        () => ask_and_type("bob"),
        () => bracket_first_words("first"),
        () => bracket_first_words("second"),
      )
    })
  })
}
