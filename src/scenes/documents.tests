// Opening and changing documents, and what a change does to a late suggestion.
import server/scenarios { write_bytes }
import ./messages {
  Edit, answer, change, code_of, counts_in, editor_hello, edits_in, field_of, group, id_in, open,
  request, verdicts_in, welcome,
}
import ./peers {
  ask_about, join_editor, join_plugin, read_lines, receive, respond, send, with_relay,
}

test "a document can be changed from when it's opened until it's closed" with scenarios {
  with_relay(() => {
    join_editor("é😀")
    expect send("editor", change(2, 2, 2, "abc")) == ""
    expect send("editor", change(3, 0, 5, "")) == ""
    expect send("editor", `{"type":"close","document":"a"}`) == ""
    expect send("editor", change(4, 0, 0, "x"))
      == `{"type":"error","code":"not_open","message":"that document isn't open","document":"a"}`
  })
}

test "a change that doesn't fit closes its document" with scenarios {
  with_relay(() => {
    join_editor("é😀")
    expect code_of(send("editor", change(2, 3, 3, "x"))) == "out_of_range"
    expect code_of(send("editor", change(3, 0, 0, "x"))) == "not_open"
    expect send("editor", open("again") + "\n" + change(2, 3, 3, "x")) == ""
  })
}

test "opening a document again with too much text closes it" with scenarios {
  with_relay(() => {
    join_plugin("silent")
    join_editor("teh")
    expect send("editor", request(7, 0, 3)) == ""
    expect read_lines("editor", open("a".repeat(1_048_577)) + "\n", 2) == [
      `{"type":"error","code":"too_large",`
        + `"message":"the document would have over 1,048,576 characters","document":"a"}`,
      `{"type":"error","code":"closed",`
        + `"message":"the document was closed before the reply was ready","document":"a","id":7}`,
    ]
    expect code_of(send("editor", request(8, 0, 0))) == "not_open"
  })
}

test "a backward or negative range closes the connection" with scenarios {
  with_relay(() => {
    join_editor("abc")
    reply = write_bytes("editor", change(2, each(-1, 2), 1, "x") + "\n", 1s)
    expect code_of(reply.bytes().utf8_lossy()) == "bad_message"
    expect reply.is_closed()
  })
}

test "editors don't see each other's documents" with scenarios {
  with_relay(() => {
    join_editor("abc")
    expect send("other", editor_hello()) == welcome
    expect code_of(send("other", change(2, 0, 0, "x"))) == "not_open"
  })
}

test "an editor may have 1,000 documents open" with scenarios {
  with_relay(() => {
    join_editor("abc")
    expect send("editor", List.filled_by(999, i => open("", "{i}")).join("\n")) == ""
    expect code_of(send("editor", open("", "extra"))) == "too_many_documents"
    expect send("editor", open("again")) == ""
  })
}

// ## Text that's replaced by text like it

// Asks twice, and applies the first reply, whose one edit is `fix`. Returns the second reply.
fn reply_to_asking_again(text: Str, fix: Edit, is_grouped: Bool = false) -> Text {
  join_plugin("fmt")
  join_editor(text)
  expect send("editor", request(1, 0, text.size) + "\n" + request(2, 0, text.size)) == ""
  answers = receive("fmt").lines().map(line => {
    id = id_in(line)
    if is_grouped { answer(id, [], [group("Fix", [fix])]) } else { answer(id, [fix]) }
  })

  (start, end, typed) = fix
  expect send("fmt", answers[0]) == ""
  expect edits_in(receive("editor")) == ["fmt {start}..{end} {typed}"]
  expect send("editor", change(2, start, end, typed)) == ""
  expect send("fmt", answers[1]) == ""
  receive("editor")
}

test "asking twice doesn't apply an edit twice" with scenarios {
  (text, fix) = each(("if a:\nfoo()\n", (6, 11, "    foo()")), ("wit", (0, 3, "with")))
  with_relay(() => {
    line = reply_to_asking_again(text, fix)
    expect edits_in(line).is_empty() and counts_in(line) == ["fmt: 0 outside, 1 stale"]
  })
}

test "asking twice doesn't apply a group twice" with scenarios {
  with_relay(() => {
    line = reply_to_asking_again("import a\n", (0, 9, "import a\nimport b\n"), is_grouped: true)
    expect edits_in(line).is_empty() and verdicts_in(line) == ["stale"]
  })
}

test "a change replaces the whole range that it names, and no more" with scenarios {
  (start, end, typed, edits, stale) = each(
    (0, 7, "teh cats", "spell 9..12 the", 1),
    (0, 7, "teh cat", "spell 8..11 the", 1),
    (7, 7, "s", "spell 0..3 the,spell 9..12 the", 0),
    (1, 1, "", "spell 0..3 the,spell 8..11 the", 0),
  )
  with_relay(() => {
    join_plugin("spell")
    ask_about("teh cat\nteh dog\n")
    expect send("editor", change(2, start, end, typed)) == ""
    respond("spell", [(0, 3, "the"), (8, 11, "the")])
    line = receive("editor")
    expect edits_in(line).join(",") == edits
    expect counts_in(line) == ["spell: 0 outside, {stale} stale"]
  })
}

test "an edit doesn't land on the twin of a selection in a resent line" with scenarios {
  with_relay(() => {
    join_plugin("p")
    join_editor("the the cat")
    expect send("editor", request(1, 0, 4, only_range: true) + "\n" + change(2, 0, 11, "the cat"))
      == ""
    respond("p", [(0, 4, "")])
    line = receive("editor")
    expect edits_in(line).is_empty() and counts_in(line) == ["p: 0 outside, 1 stale"]
  })
}

test "a word that's sent again loses its hint, and a group that watches it" with scenarios {
  with_relay(() => {
    join_plugin("p")
    ask_about("teh cat")
    expect send("editor", change(2, 0, 3, "teh")) == ""
    respond("p", [], [group("Fix", [(4, 7, "dog")], watch: [(0, 3)])], hints: [
      (0, 3, "typo"),
      (4, 7, "noun"),
    ])
    line = receive("editor")
    expect edits_in(line).is_empty() and verdicts_in(line) == ["stale"]
    expect field_of(line, "hints") == `[{"source":"p","start":4,"end":7,"text":"noun"}]`
    expect counts_in(line) == ["p: 0 outside, 1 stale"]
  })
}
