// Requests with `only_range`.
import server/scenarios { write_bytes }
import ./messages {
  Edit, answer, answer_with, change, code_of, counts_in, deadline_in, edits_in, field_of, id_in,
  reply_in, request, with_field,
}
import ./peers { join_editor, join_plugin, receive, respond, send, with_relay }

const three_lines = "a=1\nb=2\nc=3\n"
const spaced: [Edit] = [(1, 2, " = "), (5, 6, " = "), (9, 10, " = ")]

// Opens the three lines, and asks for just the edits that are within a range of them.
fn select(start: Int, end: Int) {
  join_editor(three_lines)
  expect send("editor", request(1, start, end, only_range: true)) == ""
}

test "with only_range, a reply has just the edits within the range" with scenarios {
  with_relay(() => {
    join_plugin("fmt")
    select(4, 8)
    respond("fmt", spaced)
    expect receive("editor")
      == `{"type":"reply","id":1,"document":"a","version":1,"edits":[`
        + `{"source":"fmt","start":5,"end":6,"text":" = "}],"hints":[],"set_aside":[],`
        + `"plugins":[{"name":"fmt","status":"answered","stale":0,"outside":2}]}`
  })
}

test "without only_range, edits may lie beyond the range" with scenarios {
  with_relay(() => {
    join_plugin("fmt")
    join_editor(three_lines)
    asking = each(request(1, 4, 8), with_field(request(1, 4, 8), "only_range", "false"))
    expect send("editor", asking) == ""
    respond("fmt", spaced)
    line = receive("editor")
    expect edits_in(line) == ["fmt 1..2  = ", "fmt 5..6  = ", "fmt 9..10  = "]
    expect counts_in(line) == ["fmt: 0 outside, 0 stale"]
  })
}

test "the range is judged in the text that was sent, whatever is typed" with scenarios {
  (end, typed, moved) = each((0, "# x\n", "9..10"), (4, "", "1..2"))
  with_relay(() => {
    join_plugin("fmt")
    select(4, 8)
    expect send("editor", change(2, 0, end, typed)) == ""
    respond("fmt", spaced)
    line = receive("editor")
    expect edits_in(line) == ["fmt {moved}  = "] and counts_in(line) == ["fmt: 2 outside, 0 stale"]
  })
}

test "an insertion on a border is within the range, and an edit across one isn't" with scenarios {
  with_relay(() => {
    join_plugin("p")
    select(4, 8)
    respond("p", [(3, 3, "x"), (4, 4, "x"), (8, 8, "x"), (9, 9, "x"), (7, 9, "y")])
    line = receive("editor")
    expect edits_in(line) == ["p 4..4 x", "p 8..8 x"] and field_of(line, "set_aside") == "[]"
    expect counts_in(line) == ["p: 3 outside, 0 stale"]
  })
}

test "an edit beyond the range blocks no other, whatever its priority" with scenarios {
  with_relay(() => {
    join_plugin("whole", priority: 1)
    join_plugin("fmt")
    select(4, 8)
    respond("whole", [(0, 12, "z")])
    respond("fmt", [(5, 6, " = ")])
    line = receive("editor")
    expect edits_in(line) == ["fmt 5..6  = "] and field_of(line, "set_aside") == "[]"
    expect counts_in(line) == ["whole: 1 outside, 0 stale", "fmt: 0 outside, 0 stale"]
  })
}

test "only_range changes neither what a plugin is sent nor its hints" with scenarios {
  with_relay(() => {
    join_plugin("lint")
    select(4, 8)
    asked = receive("lint")
    id = id_in(asked)
    expect asked
      == "\{\"type\":\"request\",\"id\":{id},"
        + `"kind":"fix","document":"a","start":4,"end":8,"regions":[`
        + `{"start":0,"end":12,"language":"prose"}],"deadline_ms":5000,`
        + "\"deadline_at_ms\":{deadline_in(asked)},"
        + `"text":"a=1\nb=2\nc=3\n"}`
    _ = send("lint", answer_with(id, `"hints":[{"start":0,"end":1,"text":"unused"}]`))
    line = receive("editor")
    expect field_of(line, "hints") == `[{"source":"lint","start":0,"end":1,"text":"unused"}]`
    expect counts_in(line) == ["lint: 0 outside, 0 stale"]
  })
}

test "an empty range admits only an insertion at that place" with scenarios {
  with_relay(() => {
    join_plugin("p")
    select(5, 5)
    respond("p", [(5, 5, " "), (5, 6, ":")])
    line = receive("editor")
    expect edits_in(line) == ["p 5..5  "] and counts_in(line) == ["p: 1 outside, 0 stale"]
  })
}

test "an edit has to be within both the range and its plugin's regions" with scenarios {
  with_relay(() => {
    join_plugin("p", language: "css")
    join_editor("ab cd")
    regions = `[{"start":3,"end":5,"language":"css"}]`
    expect send("editor", request(1, 1, 4, regions: regions, only_range: true)) == ""
    respond("p", [(0, 1, "x"), (1, 2, "x"), (3, 4, "x"), (4, 5, "x")])
    line = receive("editor")
    expect edits_in(line) == ["p 3..4 x"] and counts_in(line) == ["p: 3 outside, 0 stale"]
  })
}

test "only_range is true or false, or the connection ends" with scenarios {
  with_relay(() => {
    join_editor(three_lines)
    value = each(`"yes"`, `"true"`, "1", "0", "null", "[]")
    line = with_field(request(1, 4, 8), "only_range", value)
    reply = write_bytes("editor", "{line}\n", 1s)
    expect code_of(reply.bytes().utf8_lossy()) == "bad_message"
    expect reply.is_closed()
  })
}

test "requests that wait together each keep their own range" with scenarios {
  with_relay(() => {
    join_plugin("fmt")
    join_editor(three_lines)
    lines = [
      request(1, 0, 4, only_range: true),
      request(2, 0, 4),
      request(3, 8, 12, only_range: true),
    ]
    expect send("editor", lines.join("\n")) == ""
    ids = receive("fmt").lines().map(line => id_in(line))
    expect send("fmt", ids.map(id => answer(id, spaced)).join("\n")) == ""
    replies = receive("editor").lines().map(line => reply_in(line))
    expect replies.map(reply => (reply.id, reply.combined.value.edits.map(each => each.start)))
      == [(1, [1]), (2, [1, 5, 9]), (3, [9])]
  })
}

test "only_range keeps half of a move that isn't a group" with scenarios {
  with_relay(() => {
    join_plugin("sort")
    join_editor("import sys\nimport os\n")
    expect send("editor", request(1, 11, 21, only_range: true)) == ""
    respond("sort", [(11, 21, ""), (0, 0, "import os\n")])
    line = receive("editor")
    expect edits_in(line) == ["sort 11..21 "] and counts_in(line) == ["sort: 1 outside, 0 stale"]
  })
}
