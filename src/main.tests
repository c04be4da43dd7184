// These tests run the real main on a simulated network and clock.
import json
import tasks
import server/scenarios {
  checkpoint, close, move_clock, send_sigterm, wait, write_bytes, write_bytes_until,
}
import ./scenes/peers {
  ask_about, join_editor, join_plugin, read_lines, receive, respond, send, with_relay, write,
}
import ./scenes/messages {
  Edit, answer, answer_with, change, code_of, counts_in, deadline_in, edit_list, editor_hello,
  edits_in, field_of, group, hello, id_in, open, reply_in, request, statuses_in, time_left_in,
  verdicts_in, welcome, with_field,
}

// ## Joining

test "a plugin's name is its own until it leaves" with scenarios {
  with_relay(() => {
    expect send("first", hello("spell")) == welcome
    expect code_of(send("second", hello("spell"))) == "name_taken"
    wait(5m)
    expect code_of(send("third", hello("spell"))) == "name_taken"

    close("first")
    wait(10ms)
    expect send("fourth", hello("spell")) == welcome
  })
}

test "of plugins that ask for one name at once, one gets it" with scenarios {
  with_relay(() => {
    replies = simulate(only: [], () => tasks.map_index(3, i => {
      write_bytes("plugin-{i}", hello("spell") + "\n", 1s).bytes().utf8_lossy()
    }))

    expect replies.count(reply => reply.trim() == welcome) == 1
    expect replies.count(reply => reply.contains("name_taken")) == 2
  })
}

test "there's room for 32 plugins" with scenarios {
  with_relay(() => {
    for i in 0..32 { expect send("plugin-{i}", hello("plugin-{i}")) == welcome }
    expect code_of(send("extra", hello("extra"))) == "too_many_plugins"
  })
}

test "a bad first line closes the connection" with scenarios {
  with_relay(() => {
    line = each(
      "hello",
      "",
      `{"type":"plugin","name":"spell"}`,
      `{"type":"welcome"}`,
      hello(""),
      `{"type":"plugin","name":"a","kinds":[],"languages":[],"priorty":1}`,
    )
    reply = write_bytes("stranger", "{line}\n{hello("spell")}\n", 1s)
    expect code_of(reply.bytes().utf8_lossy()) == "bad_message"
    expect reply.is_closed()
  })
}

test "with TOKENS, each name needs its own token" with scenarios {
  (editors, spells) = ("e".repeat(32), "s".repeat(32))
  scenarios.run(
    main,
    settings: ["--port", "8090", "TOKENS=editor:{editors},spell:{spells}"],
    () => {
      refused = [
        editor_hello(),
        editor_hello(spells),
        hello("spell"),
        hello("spell", token: "wrong"),
        hello("spell", token: editors),
        hello("format", token: spells),
        hello("editor", token: editors),  // It would be shown other editors' documents.
      ]
      for i, line in refused {
        reply = write_bytes("stranger-{i}", "{line}\n", 1s)
        expect code_of(reply.bytes().utf8_lossy()) == "bad_token"
        expect reply.is_closed()
      }

      expect send("editor", editor_hello(editors)) == welcome
      expect send("spell", hello("spell", token: spells)) == welcome
    },
  )
}

test "a stranger is told the same, whatever the token is and whoever has joined" with scenarios {
  token = each("s".repeat(32), "s".repeat(31) + "t", "u".repeat(40))
  scenarios.run(main, settings: ["--port", "8090", "TOKENS=spell:{token}"], () => {
    if each(true, false) {
      expect send("spell", hello("spell", token: token)) == welcome
    }

    wrong = "s".repeat(31) + "x"
    lines = [hello("spell", token: wrong), hello("unknown", token: wrong), editor_hello(wrong)]
    for i, line in lines {
      expect send("stranger-{i}", line)
        == `{"type":"error","code":"bad_token","message":"that token isn't for that name"}`
    }
  })
}

test "a shutdown doesn't wait for an idle plugin" with scenarios {
  with_relay(() => {
    expect send("spell", hello("spell")) == welcome
    since = checkpoint()
    send_sigterm()
    expect since.exit_codes() == [0]
    expect checkpoint().at - since.at < 1000
    expect code_of(receive("spell")) == "shutting_down"
  })
}

// ## Documents

test "a document can be changed from when it's opened until it's closed" with scenarios {
  with_relay(() => {
    join_editor("é😀")
    expect send("editor", change(2, 2, 2, "abc")) == ""
    expect send("editor", change(3, 0, 5, "")) == ""
    expect send("editor", `{"type":"close","document":"a"}`) == ""
    expect send("editor", change(4, 0, 0, "x"))
      == `{"type":"error","code":"not_open","message":"that document isn't open","document":"a"}`
  })
}

test "a change that doesn't fit closes its document" with scenarios {
  with_relay(() => {
    join_editor("é😀")
    expect code_of(send("editor", change(2, 3, 3, "x"))) == "out_of_range"
    expect code_of(send("editor", change(3, 0, 0, "x"))) == "not_open"
    expect send("editor", open("again") + "\n" + change(2, 3, 3, "x")) == ""
  })
}

test "a backward or negative range closes the connection" with scenarios {
  with_relay(() => {
    join_editor("abc")
    reply = write_bytes("editor", change(2, each(-1, 2), 1, "x") + "\n", 1s)
    expect code_of(reply.bytes().utf8_lossy()) == "bad_message"
    expect reply.is_closed()
  })
}

test "editors don't see each other's documents" with scenarios {
  with_relay(() => {
    join_editor("abc")
    expect send("other", editor_hello()) == welcome
    expect code_of(send("other", change(2, 0, 0, "x"))) == "not_open"
  })
}

test "an editor may have 1,000 documents open" with scenarios {
  with_relay(() => {
    join_editor("abc")
    expect send("editor", List.filled_by(999, i => open("", "{i}")).join("\n")) == ""
    expect code_of(send("editor", open("", "extra"))) == "too_many_documents"
    expect send("editor", open("again")) == ""
  })
}

// ## Requests

test "answers are merged, shifted past typing, and named" with scenarios {
  with_relay(() => {
    join_plugin("spell", priority: 1)
    join_plugin("style")
    join_editor("teh cat  sat")
    expect send("editor", request(7, 0, 12)) == ""
    expect send("editor", change(2, 0, 0, "😀 ") + "\n" + change(3, 12, 13, "i")) == ""
    respond("style", [(0, 1, "T"), (7, 9, " "), (9, 12, "sits")])
    expect receive("editor") == ""
    respond("spell", [(0, 3, "the")])

    expect receive("editor")
      == `{"type":"reply","id":7,"document":"a","version":3,"edits":[`
        + `{"source":"spell","start":2,"end":5,"text":"the"},`
        + `{"source":"style","start":9,"end":11,"text":" "}],"hints":[],"set_aside":[`
        + `{"suggestion":{"source":"style","start":2,"end":3,"text":"T"},"collides_with":"spell"}],`
        + `"plugins":[{"name":"spell","status":"answered","stale":0,"outside":0},`
        + `{"name":"style","status":"answered","stale":1,"outside":0}]}`
    wait(10s)
    expect receive("editor") == ""
  })
}

test "requests on two documents each get their own text, answers and version" with scenarios {
  with_relay(() => {
    join_plugin("spell")
    join_editor("teh")
    about_b = request(2, 0, 3, document: "b")
    lines = [open("dgo", "b"), request(1, 0, 3), about_b, change(8, 0, 0, "a ", "b")]
    expect send("editor", lines.join("\n")) == ""
    asked = receive("spell").lines().map(line => json.parse(line))
    expect asked.map(each => each.at("text").text()) == ["teh", "dgo"]

    expect send("spell", answer(asked[1].at("id").int(), [(0, 3, "dog")])) == ""
    second = receive("editor")
    expect second.starts_with(`{"type":"reply","id":2,"document":"b","version":8,`)
    expect edits_in(second) == ["spell 2..5 dog"]

    expect send("spell", answer(asked[0].at("id").int(), [(0, 3, "the")])) == ""
    first = receive("editor")
    expect first.starts_with(`{"type":"reply","id":1,"document":"a","version":1,`)
    expect edits_in(first) == ["spell 0..3 the"]
  })
}

test "a plugin hears only of requests about what it covers" with scenarios {
  with_relay(() => {
    join_plugin("black", language: "python")
    join_plugin("spell", language: "prose")
    join_plugin("words", kind: "complete")
    join_editor("run x=1 now")
    regions = `[{"start":4,"end":7,"language":"python"}]`
    expect send("editor", request(7, 5, 6, regions: regions)) == ""
    expect receive("spell") == "" and receive("words") == ""
    asked = receive("black")
    id = id_in(asked)
    expect asked
      == "\{\"type\":\"request\",\"id\":{id},"
        + `"kind":"fix","document":"a","start":5,`
        + `"end":6,"regions":`
        + regions
        + ",\"deadline_ms\":5000,\"deadline_at_ms\":{deadline_in(asked)},"
        + `"text":"run x=1 now"}`

    expect send("spell", answer(id, [(0, 3, "unasked")])) == ""
    expect send("black", answer(id, [(5, 6, " = "), (0, 3, "Run")])) == ""
    expect edits_in(receive("editor")) == ["black 5..6  = "]
  })
}

test "a request that no plugin covers is answered at once" with scenarios {
  with_relay(() => {
    join_editor("abc")
    expect statuses_in(send("editor", request(1, 0, 3))).is_empty()
  })
}

// ## Groups

fn reply_to_sorting(typed: Str) -> Text {
  join_plugin("sort")
  ask_about("import sys\nimport os\n", typed)
  respond("sort", [], [group("Sort imports", [(11, 21, ""), (0, 0, "import os\n")])])
  receive("editor")
}

test "a group's edits land together, and name their group" with scenarios {
  with_relay(() => {
    expect reply_to_sorting("")
      == `{"type":"reply","id":1,"document":"a","version":1,"edits":[`
        + `{"source":"sort","start":0,"end":0,"text":"import os\n","group":0},`
        + `{"source":"sort","start":11,"end":21,"text":"","group":0}],"hints":[],"set_aside":[],`
        + `"plugins":[{"name":"sort","status":"answered","stale":0,"outside":0}],`
        + `"groups":[{"source":"sort","label":"Sort imports","status":"included"}]}`
  })
}

test "typing at the top while imports are sorted loses no import" with scenarios {
  with_relay(() => {
    expect reply_to_sorting("#!x\n")
      == `{"type":"reply","id":1,"document":"a","version":2,"edits":[],"hints":[],"set_aside":[],`
        + `"plugins":[{"name":"sort","status":"answered","stale":0,"outside":0}],`
        + `"groups":[{"source":"sort","label":"Sort imports","status":"stale"}]}`
  })
}

fn reply_to_renaming(priority: Int) -> Text {
  join_plugin("rename", priority: priority)
  join_plugin("spell", priority: 1)
  join_plugin("style", priority: -1)
  ask_about("cnt = 1\nprint(cnt)\n", "# a\n")
  respond("rename", [], [group("Rename", [(0, 3, "count"), (14, 17, "count")])])
  respond("spell", [(14, 17, "cent")])
  respond("style", [(0, 3, "CNT")])
  receive("editor")
}

const renamed = `[{"source":"rename","start":4,"end":7,"text":"count","group":0},`
  + `{"source":"rename","start":18,"end":21,"text":"count","group":0}]`

test "a rename that collides in one place is set aside whole, and blocks nothing" with scenarios {
  with_relay(() => {
    line = reply_to_renaming(priority: 0)
    expect field_of(line, "edits")
      == `[{"source":"style","start":4,"end":7,"text":"CNT"},`
        + `{"source":"spell","start":18,"end":21,"text":"cent"}]`
    expect field_of(line, "set_aside") == "[]"
    expect field_of(line, "groups")
      == `[{"source":"rename","label":"Rename","status":"set_aside","edits":`
        + renamed
        + `,"collides_with":"spell"}]`
  })
}

test "a rename of higher rank sets the lone edits aside" with scenarios {
  with_relay(() => {
    line = reply_to_renaming(priority: 2)
    expect field_of(line, "edits") == renamed and verdicts_in(line) == ["included"]
    expect field_of(line, "set_aside")
      == `[{"suggestion":{"source":"spell","start":18,"end":21,"text":"cent"},`
        + `"collides_with":"rename"},{"suggestion":{"source":"style","start":4,"end":7,`
        + `"text":"CNT"},"collides_with":"rename"}]`
  })
}

test "a plugin's groups go first, as listed, and then its lone edits" with scenarios {
  with_relay(() => {
    join_plugin("p")
    ask_about("abcdef")
    respond(
      "p",
      [(0, 2, "L")],
      [
        group("A", [(1, 3, "A")]),
        group("B", [(2, 4, "B"), (5, 6, "B")]),
        group("C", [(3, 6, "C")]),
      ],
    )
    line = receive("editor")
    expect verdicts_in(line) == ["included", "set_aside", "included"]
    expect json.parse(line).at("groups").item(1).at("collides_with").text() == "p"
    expect field_of(line, "set_aside")
      == `[{"suggestion":{"source":"p","start":0,"end":2,"text":"L"},"collides_with":"p"}]`
    expect field_of(line, "edits")
      == `[{"source":"p","start":1,"end":3,"text":"A","group":0},`
        + `{"source":"p","start":3,"end":6,"text":"C","group":2}]`
  })
}

test "a group that watches the end of a word is stale if the user types there" with scenarios {
  (typed, at, verdict, edits) = each(("n", 3, "stale", ""), ("x ", 0, "included", "p 2..5 print"))
  with_relay(() => {
    join_plugin("p")
    ask_about("pri", typed, at)
    respond("p", [], [group("Complete", [(0, 3, "print")], watch: [(3, 3)])])
    line = receive("editor")
    expect verdicts_in(line) == [verdict] and edits_in(line).join(",") == edits
  })
}

test "a group that's outside or invalid isn't counted against its plugin" with scenarios {
  with_relay(() => {
    join_plugin("p", language: "css")
    ask_about("ab cd", regions: `[{"start":3,"end":5,"language":"css"}]`)
    respond(
      "p",
      [],
      [
        group("Strays", [(3, 4, "x"), (0, 1, "x")]),
        group("Twice", [(4, 4, "x"), (4, 4, "y")]),
        group("Fits", [(3, 5, "z")], watch: [(0, 2)]),
        group("Too far", [(3, 4, "x")], watch: [(0, 6)]),
      ],
    )
    line = receive("editor")
    expect verdicts_in(line) == ["outside", "invalid", "included", "outside"]
    expect edits_in(line) == ["p 3..5 z"]
    expect reply_in(line).combined.value.plugins[0].outside == 0
  })
}

test "an empty list of groups gives the reply none" with scenarios {
  with_relay(() => {
    join_plugin("p")
    ask_about("teh")
    _ = send("p", answer_with(id_in(receive("p")), `"groups":[]`))
    expect receive("editor").ends_with(`"status":"answered","stale":0,"outside":0}]}`)
  })
}

test "an answer may have 10,000 edits, lone and grouped together" with scenarios {
  groups = List.filled_by(5000, i => group("Pair", [(i, i, ""), (9999 - i, 9999 - i, "")]))
  with_relay(() => {
    join_plugin("p")
    ask_about("a".repeat(10_000))
    id = id_in(read_lines("p", "", 1)[0])
    if each(true, false) {
      _ = send("p", answer(id, [], groups))
      expect edits_in(read_lines("editor", "", 1)[0]) == List.filled_by(10_000, i => "p {i}..{i} ")
    } else {
      line = answer(id, [(10_000, 10_000, "")], groups)
      expect send("p", line) == ""
      expect statuses_in(receive("editor")) == ["p refused"]
    }
  })
}

// ## Only what's selected

const three_lines = "a=1\nb=2\nc=3\n"
const spaced: [Edit] = [(1, 2, " = "), (5, 6, " = "), (9, 10, " = ")]

// Opens the three lines, and asks for just the edits that are within a range of them.
fn select(start: Int, end: Int) {
  join_editor(three_lines)
  expect send("editor", request(1, start, end, only_range: true)) == ""
}

test "with only_range, a reply has just the edits within the range" with scenarios {
  with_relay(() => {
    join_plugin("fmt")
    select(4, 8)
    respond("fmt", spaced)
    expect receive("editor")
      == `{"type":"reply","id":1,"document":"a","version":1,"edits":[`
        + `{"source":"fmt","start":5,"end":6,"text":" = "}],"hints":[],"set_aside":[],`
        + `"plugins":[{"name":"fmt","status":"answered","stale":0,"outside":2}]}`
  })
}

test "without only_range, edits may lie beyond the range" with scenarios {
  with_relay(() => {
    join_plugin("fmt")
    join_editor(three_lines)
    asking = each(request(1, 4, 8), with_field(request(1, 4, 8), "only_range", "false"))
    expect send("editor", asking) == ""
    respond("fmt", spaced)
    line = receive("editor")
    expect edits_in(line) == ["fmt 1..2  = ", "fmt 5..6  = ", "fmt 9..10  = "]
    expect counts_in(line) == ["fmt: 0 outside, 0 stale"]
  })
}

test "the range is judged in the text that was sent, whatever is typed" with scenarios {
  (end, typed, moved) = each((0, "# x\n", "9..10"), (4, "", "1..2"))
  with_relay(() => {
    join_plugin("fmt")
    select(4, 8)
    expect send("editor", change(2, 0, end, typed)) == ""
    respond("fmt", spaced)
    line = receive("editor")
    expect edits_in(line) == ["fmt {moved}  = "] and counts_in(line) == ["fmt: 2 outside, 0 stale"]
  })
}

test "an insertion on a border is within the range, and an edit across one isn't" with scenarios {
  with_relay(() => {
    join_plugin("p")
    select(4, 8)
    respond("p", [(3, 3, "x"), (4, 4, "x"), (8, 8, "x"), (9, 9, "x"), (7, 9, "y")])
    line = receive("editor")
    expect edits_in(line) == ["p 4..4 x", "p 8..8 x"] and field_of(line, "set_aside") == "[]"
    expect counts_in(line) == ["p: 3 outside, 0 stale"]
  })
}

test "an edit beyond the range blocks no other, whatever its priority" with scenarios {
  with_relay(() => {
    join_plugin("whole", priority: 1)
    join_plugin("fmt")
    select(4, 8)
    respond("whole", [(0, 12, "z")])
    respond("fmt", [(5, 6, " = ")])
    line = receive("editor")
    expect edits_in(line) == ["fmt 5..6  = "] and field_of(line, "set_aside") == "[]"
    expect counts_in(line) == ["whole: 1 outside, 0 stale", "fmt: 0 outside, 0 stale"]
  })
}

test "only_range changes neither what a plugin is sent nor its hints" with scenarios {
  with_relay(() => {
    join_plugin("lint")
    select(4, 8)
    asked = receive("lint")
    id = id_in(asked)
    expect asked
      == "\{\"type\":\"request\",\"id\":{id},"
        + `"kind":"fix","document":"a","start":4,"end":8,"regions":[`
        + `{"start":0,"end":12,"language":"prose"}],"deadline_ms":5000,`
        + "\"deadline_at_ms\":{deadline_in(asked)},"
        + `"text":"a=1\nb=2\nc=3\n"}`
    _ = send("lint", answer_with(id, `"hints":[{"start":0,"end":1,"text":"unused"}]`))
    line = receive("editor")
    expect field_of(line, "hints") == `[{"source":"lint","start":0,"end":1,"text":"unused"}]`
    expect counts_in(line) == ["lint: 0 outside, 0 stale"]
  })
}

test "an empty range admits only an insertion at that place" with scenarios {
  with_relay(() => {
    join_plugin("p")
    select(5, 5)
    respond("p", [(5, 5, " "), (5, 6, ":")])
    line = receive("editor")
    expect edits_in(line) == ["p 5..5  "] and counts_in(line) == ["p: 1 outside, 0 stale"]
  })
}

test "an edit has to be within both the range and its plugin's regions" with scenarios {
  with_relay(() => {
    join_plugin("p", language: "css")
    join_editor("ab cd")
    regions = `[{"start":3,"end":5,"language":"css"}]`
    expect send("editor", request(1, 1, 4, regions: regions, only_range: true)) == ""
    respond("p", [(0, 1, "x"), (1, 2, "x"), (3, 4, "x"), (4, 5, "x")])
    line = receive("editor")
    expect edits_in(line) == ["p 3..4 x"] and counts_in(line) == ["p: 3 outside, 0 stale"]
  })
}

test "only_range is true or false, or the connection ends" with scenarios {
  with_relay(() => {
    join_editor(three_lines)
    value = each(`"yes"`, `"true"`, "1", "0", "null", "[]")
    line = with_field(request(1, 4, 8), "only_range", value)
    reply = write_bytes("editor", "{line}\n", 1s)
    expect code_of(reply.bytes().utf8_lossy()) == "bad_message"
    expect reply.is_closed()
  })
}

test "requests that wait together each keep their own range" with scenarios {
  with_relay(() => {
    join_plugin("fmt")
    join_editor(three_lines)
    lines = [
      request(1, 0, 4, only_range: true),
      request(2, 0, 4),
      request(3, 8, 12, only_range: true),
    ]
    expect send("editor", lines.join("\n")) == ""
    ids = receive("fmt").lines().map(line => id_in(line))
    expect send("fmt", ids.map(id => answer(id, spaced)).join("\n")) == ""
    replies = receive("editor").lines().map(line => reply_in(line))
    expect replies.map(reply => (reply.id, reply.combined.value.edits.map(each => each.start)))
      == [(1, [1]), (2, [1, 5, 9]), (3, [9])]
  })
}

// ## Text that's replaced by text like it

// Asks twice, and applies the first reply, whose one edit is `fix`. Returns the second reply.
fn reply_to_asking_again(text: Str, fix: Edit, is_grouped: Bool = false) -> Text {
  join_plugin("fmt")
  join_editor(text)
  expect send("editor", request(1, 0, text.size) + "\n" + request(2, 0, text.size)) == ""
  answers = receive("fmt").lines().map(line => {
    id = id_in(line)
    if is_grouped { answer(id, [], [group("Fix", [fix])]) } else { answer(id, [fix]) }
  })

  (start, end, typed) = fix
  expect send("fmt", answers[0]) == ""
  expect edits_in(receive("editor")) == ["fmt {start}..{end} {typed}"]
  expect send("editor", change(2, start, end, typed)) == ""
  expect send("fmt", answers[1]) == ""
  receive("editor")
}

test "asking twice doesn't apply an edit twice" with scenarios {
  (text, fix) = each(("if a:\nfoo()\n", (6, 11, "    foo()")), ("wit", (0, 3, "with")))
  with_relay(() => {
    line = reply_to_asking_again(text, fix)
    expect edits_in(line).is_empty() and counts_in(line) == ["fmt: 0 outside, 1 stale"]
  })
}

test "asking twice doesn't apply a group twice" with scenarios {
  with_relay(() => {
    line = reply_to_asking_again("import a\n", (0, 9, "import a\nimport b\n"), is_grouped: true)
    expect edits_in(line).is_empty() and verdicts_in(line) == ["stale"]
  })
}

test "a change replaces the whole range that it names, and no more" with scenarios {
  (start, end, typed, edits, stale) = each(
    (0, 7, "teh cats", "spell 9..12 the", 1),
    (0, 7, "teh cat", "spell 8..11 the", 1),
    (7, 7, "s", "spell 0..3 the,spell 9..12 the", 0),
    (1, 1, "", "spell 0..3 the,spell 8..11 the", 0),
  )
  with_relay(() => {
    join_plugin("spell")
    ask_about("teh cat\nteh dog\n")
    expect send("editor", change(2, start, end, typed)) == ""
    respond("spell", [(0, 3, "the"), (8, 11, "the")])
    line = receive("editor")
    expect edits_in(line).join(",") == edits
    expect counts_in(line) == ["spell: 0 outside, {stale} stale"]
  })
}

test "an edit doesn't land on the twin of a selection in a resent line" with scenarios {
  with_relay(() => {
    join_plugin("p")
    join_editor("the the cat")
    expect send("editor", request(1, 0, 4, only_range: true) + "\n" + change(2, 0, 11, "the cat"))
      == ""
    respond("p", [(0, 4, "")])
    line = receive("editor")
    expect edits_in(line).is_empty() and counts_in(line) == ["p: 0 outside, 1 stale"]
  })
}

// ## Deadlines

// A read in a scene returns some time after its bytes arrive. `lag_ms` is that time, as measured on
// a request that's refused at once.
data Stopwatch { started_ms: Int, lag_ms: Int }

fn start_stopwatch() -> Stopwatch {
  before = checkpoint().since
  expect code_of(send("editor", request(0, 0, 1 << 30))) == "out_of_range"
  Stopwatch { started_ms: checkpoint().since, lag_ms: checkpoint().since - before }
}

// Waits for the editor's next line. A scene resumes each task up to a millisecond late.
fn Stopwatch.expect_line_at(self, ms: Int) -> Text {
  line = write_bytes("editor", "", 100s).bytes().utf8_lossy()
  elapsed_ms = checkpoint().since - @started_ms - @lag_ms
  expect ms - 2 <= elapsed_ms <= ms + 2
  line
}

test "a silent plugin holds a reply until its deadline and no longer" with scenarios {
  with_relay(() => {
    join_plugin("quick")
    join_plugin("silent")
    join_editor("teh")
    stopwatch = start_stopwatch()
    expect send("editor", request(1, 0, 3, deadline_ms: 2000)) == ""
    respond("quick", [(0, 3, "the")])
    line = stopwatch.expect_line_at(2000)
    expect edits_in(line) == ["quick 0..3 the"]
    expect statuses_in(line) == ["quick answered", "silent timed_out"]

    respond("silent", [(0, 3, "too late")])
    expect receive("editor") == ""
  })
}

test "each request has its own deadline" with scenarios {
  with_relay(() => {
    join_plugin("silent")
    join_editor("teh")
    stopwatch = start_stopwatch()
    lines = request(1, 0, 3, deadline_ms: 60_000) + "\n" + request(2, 0, 3, deadline_ms: 500)
    expect send("editor", lines) == ""
    expect reply_in(stopwatch.expect_line_at(500)).id == 2
    expect reply_in(stopwatch.expect_line_at(60_000)).id == 1
    expect reply_in(send("editor", request(3, 0, 3, deadline_ms: 0))).id == 3
  })
}

test "typing, half a line and a change of date don't move a deadline" with scenarios {
  with_relay(() => {
    join_plugin("mumbler")
    join_editor("teh")
    stopwatch = start_stopwatch()
    expect send("editor", request(1, 0, 3, deadline_ms: 3000)) == ""
    _ = write("mumbler", `{"type":"answer","id":1,`)
    for version in 2..=9 { expect send("editor", change(version, 0, 0, "x")) == "" }
    expect write("editor", `{"type":"close",`) == ""
    move_clock(each(-1h, 1h))
    expect reply_in(stopwatch.expect_line_at(3000)).version == 9

    expect send("editor", `"document":"a"}`) == ""
    expect code_of(send("editor", request(2, 0, 0))) == "not_open"
  })
}

// A change that's sent along with a request has arrived by the time that the reply is ready.
fn version_of_reply_before_typing(deadline_ms: Int) -> Int {
  burst = [request(1, 0, 3, deadline_ms), change(2, 0, 0, "x"), change(3, 0, 0, "y")]
  reply_in(send("editor", burst.join("\n"))).version
}

test "a reply that's due doesn't wait for changes that have arrived" with scenarios {
  with_relay(() => {
    if each(true, false) { join_plugin("silent") }
    join_editor("teh")
    expect version_of_reply_before_typing(deadline_ms: 0) == 1
  })
}

test "a reply that's early waits for changes that have arrived" with scenarios {
  with_relay(() => {
    join_editor("teh")
    expect version_of_reply_before_typing(deadline_ms: 5000) == 3
  })
}

test "a reply that's early waits for a burst or a paste of any size" with scenarios {
  (count, size) = each((1, 5000), (1, 50_000), (40, 1), (60, 1), (500, 1), (20, 2000))
  with_relay(() => {
    join_editor("teh")
    changes = List.filled_by(count, i => change(2 + i, 0, 0, "x".repeat(size)))
    line = send("editor", "{request(1, 0, 3)}\n{changes.join("\n")}")
    expect reply_in(line).version == 1 + count
  })
}

test "a plugin that has stopped reading holds up nobody" with scenarios {
  with_relay(() => {
    join_plugin("stuck", language: "prose")
    join_plugin("quick", kind: "complete")
    join_editor("a".repeat(100_000))
    stopwatch = start_stopwatch()
    lines = request(1, 0, 3, deadline_ms: 2000) + "\n" + request(2, 0, 3, deadline_ms: 3000)
    expect send("editor", lines) == ""

    expect send("editor", open("teh", "b")) == ""
    expect send("editor", request(3, 0, 0, 1000, document: "b", kind: "complete")) == ""
    respond("quick", [(0, 3, "the")])
    expect edits_in(receive("editor")) == ["quick 0..3 the"]
    expect statuses_in(stopwatch.expect_line_at(2000)) == ["stuck timed_out"]
    expect statuses_in(stopwatch.expect_line_at(3000)) == ["stuck timed_out"]
  })
}

test "a plugin is told how long it has" with scenarios {
  with_relay(() => {
    join_plugin("spell")
    join_editor("teh")
    deadline_ms = each(20, 999, 60_000)
    _ = send("editor", request(1, 0, 3, deadline_ms))
    expect deadline_ms - 2 <= time_left_in(receive("spell")) <= deadline_ms
  })
}

test "a plugin that has fallen behind is sent only what's still wanted" with scenarios {
  with_relay(() => {
    join_plugin("behind")
    join_editor("a".repeat(100_000))  // The first request fills the plugin's socket.
    expect send("editor", request(1, 0, 1, deadline_ms: 10_000)) == ""

    // Each of these ends in its own way.
    expect reply_in(send("editor", request(2, 0, 2, deadline_ms: 0))).id == 2
    join_editor("teh", "closer")
    expect send("closer", request(3, 0, 3)) == ""
    expect code_of(send("closer", `{"type":"close","document":"a"}`)) == "closed"
    join_editor("teh", "leaver")
    expect send("leaver", request(4, 0, 3)) == ""
    close("leaver")

    before = checkpoint().since
    expect send("editor", request(5, 0, 5, deadline_ms: 4000)) == ""
    wait(3s)
    lines = read_lines("behind", "", 2)
    expect lines.map(line => json.parse(line).at("end").int()) == [1, 5]
    expect 4000 - (checkpoint().since - before) <= time_left_in(lines[1]) <= 1000
    expect receive("behind") == ""
  })
}

test "a plugin that's slow to read a request can tell when its deadline falls" with scenarios {
  with_relay(() => {
    join_plugin("slow")
    join_editor("teh")
    sent_ms = checkpoint().at
    expect send("editor", request(1, 0, 3, deadline_ms: 5000)) == ""
    wait(1s)
    expect 4998 <= deadline_in(receive("slow")) - sent_ms <= 5002
  })
}

test "a reply comes when the clock says what its plugin was told" with scenarios {
  size = each(3, 100_000)  // The second request waits in the plugin's socket, or in the relay.
  deadline_ms = each(2001, 60_000)
  jump = each(0s, -1h, 1234ms)
  with_relay(() => {
    join_plugin("slow")
    join_editor("a".repeat(size))
    if size == 3 { move_clock(jump) }
    stopwatch = start_stopwatch()
    lines = request(1, 0, 3, deadline_ms: 500) + "\n" + request(2, 0, 3, deadline_ms)
    expect send("editor", lines) == ""
    if size != 3 { move_clock(jump) }
    expect reply_in(stopwatch.expect_line_at(500)).id == 1

    wait(1s)
    told_ms = deadline_in(read_lines("slow", "", 2)[1])
    expect reply_in(stopwatch.expect_line_at(deadline_ms)).id == 2
    expect -2 <= checkpoint().at - stopwatch.lag_ms - told_ms <= 2
  })
}

// ## When things go wrong

test "a plugin that leaves or talks nonsense isn't waited for" with scenarios {
  with_relay(() => {
    join_plugin("flaky")
    join_editor("teh")
    expect send("editor", request(1, 0, 3)) == ""
    _ = receive("flaky")
    nonsense = each("", "oops", answer(1, [(2, 1, "x")]), `{"type":"answer","id":1,"edtis":[]}`)
    if nonsense.is_empty() {
      close("flaky")
    } else {
      expect code_of(send("flaky", nonsense)) == "bad_message"
    }

    expect statuses_in(receive("editor")) == ["flaky disconnected"]
  })
}

test "a plugin that talks nonsense is sent the rest of its line, and then why" with scenarios {
  with_relay(() => {
    join_plugin("flaky")
    join_editor("a".repeat(100_000))  // The request fills the plugin's socket.
    expect send("editor", request(1, 0, 3)) == ""
    lines = read_lines("flaky", "oops\n", 2)
    expect json.parse(lines[0]).at("text").text().size == 100_000
    expect code_of(lines[1]) == "bad_message"
  })
}

test "a peer may be silent between messages, but for only 60 s within one" with scenarios {
  with_relay(() => {
    join_plugin("plugin")
    join_editor("teh")
    peer = each("editor", "plugin", "stranger")
    if peer != "stranger" { wait(5m) }
    expect write(peer, if peer == "stranger" { "" } else { `{"type":` }) == ""
    wait(58s)
    expect not write_bytes(peer, "", 10ms).is_closed()
    wait(3s)
    expect write_bytes(peer, "", 10ms).is_closed()
  })
}

test "a plugin that reads nothing for 60 s is disconnected" with scenarios {
  with_relay(() => {
    join_plugin("stuck")
    join_editor("a".repeat(100_000))
    expect reply_in(read_lines("editor", request(1, 0, 3, deadline_ms: 100) + "\n", 1)[0]).id == 1
    wait(55s)
    expect code_of(send("early", hello("stuck"))) == "name_taken"
    wait(10s)
    expect send("late", hello("stuck")) == welcome
  })
}

test "an edit far past the end is counted, and the rest still land" with scenarios {
  with_relay(() => {
    join_plugin("wild")
    join_editor("teh")
    expect send("editor", request(1, 0, 3)) == ""
    respond("wild", [(0, 1 << 56, ""), (1 << 56, 1 << 56, ""), (4, 4, ""), (3, 3, "!")])
    line = receive("editor")
    expect edits_in(line) == ["wild 3..3 !"]
    expect reply_in(line).combined.value.plugins[0].outside == 3
  })
}

test "a request whose document is closed, reopened or lost gets one error" with scenarios {
  with_relay(() => {
    join_plugin("slow")
    join_editor("teh")
    expect send("editor", request(7, 0, 3)) == ""
    ending = each(`{"type":"close","document":"a"}`, open("new"), change(2, 9, 9, ""))
    responses = send("editor", ending)
    about_request = responses.lines().filter(line => line.contains(`"id":7`))
    expect about_request.map(line => code_of(line)) == ["closed"]

    respond("slow", [(0, 3, "the")])
    wait(10s)
    expect receive("editor") == ""
  })
}

test "a request that's refused says which it was" with scenarios {
  with_relay(() => {
    join_plugin("silent")
    join_editor("teh")
    expect send("editor", request(1, 0, 4))
      == `{"type":"error","code":"out_of_range","message":"that's past the end of the document",`
        + `"document":"a","id":1}`
    regions = `[{"start":0,"end":4,"language":"js"}]`
    expect code_of(send("editor", request(2, 0, 3, regions: regions))) == "bad_regions"

    expect send("editor", List.filled_by(128, id => request(id, 0, 3)).join("\n")) == ""
    expect code_of(send("editor", request(128, 0, 3))) == "too_many_requests"
    wait(5s)
    expect receive("editor").lines().map(line => reply_in(line).id) == List.filled_by(128, id => id)
  })
}

test "a region's language has a name's limit" with scenarios {
  with_relay(() => {
    join_plugin("spell")
    join_editor("teh")
    regions = `[{"start":0,"end":1,"language":"` + "x".repeat(65) + `"}]`
    expect send("editor", request(1, 0, 3, regions: regions)).contains("bad_message")
    expect receive("spell") == ""
  })
}

test "an answer for an editor that has left reaches nobody else" with scenarios {
  with_relay(() => {
    join_plugin("slow")
    join_editor("teh")
    expect send("editor", request(1, 0, 3)) == ""
    id = id_in(receive("slow"))
    close("editor")

    join_editor("new")
    expect send("editor", request(1, 0, 3)) == ""
    _ = send("slow", answer(id, [(0, 3, "the")]))
    expect receive("editor") == ""
  })
}

// Kills the relay, and starts it again. Its peers have to dial in again.
fn restart(connections: [Str]) {
  scenarios.kill()
  for connection in connections { close(connection) }
  scenarios.start([])
}

test "an answer to an earlier run's request is ignored" with scenarios {
  with_relay(() => {
    join_plugin("spell")
    ask_about("teh cat")
    earlier = id_in(receive("spell"))
    restart(["spell", "editor"])

    join_plugin("spell")
    ask_about("rm -i x")
    id = id_in(receive("spell"))
    expect send("spell", answer(earlier, [(0, 3, "the")])) == ""
    expect receive("editor") == ""
    expect send("spell", answer(id, [(3, 5, "-f")])) == ""
    expect edits_in(receive("editor")) == ["spell 3..5 -f"]
  })
}

test "no id is used twice, however the relay is restarted and the clock is set" with scenarios {
  is_clock_set_back = each(true, false)
  with_relay(() => {
    var seen = Set<Int>()
    for count in [3, 1, 128, 128, 2] {
      began = checkpoint().since
      join_plugin("spell")
      join_editor("teh")
      expect send("editor", List.filled_by(count, id => request(id, 0, 3)).join("\n")) == ""
      for line in read_lines("spell", "", count) {
        id = id_in(line)
        expect 0 < id < 1 << 53 and not seen.has(id)
        seen.add(id)
      }

      if is_clock_set_back { move_clock(Duration.from_ms(began - checkpoint().since)) }
      restart(["spell", "editor"])
    }

    expect seen.size == 262
  })
}

test "an answer to a request that its plugin hasn't been sent yet is ignored" with scenarios {
  with_relay(() => {
    join_plugin("behind")
    join_plugin("quick", language: "css")
    join_editor("a".repeat(500_000))  // The first request takes "behind" many reads.
    expect send("editor", request(1, 0, 1, deadline_ms: 60_000)) == ""
    join_editor("teh", "other")
    expect send("other", request(2, 0, 3, regions: `[{"start":0,"end":3,"language":"css"}]`)) == ""
    id = id_in(receive("quick"))
    expect send("quick", answer(id, [])) == ""

    lines = read_lines("behind", answer(id, [(0, 3, "unasked")]) + "\n", 2)
    expect id_in(lines[1]) == id and receive("other") == ""
    expect send("behind", answer(id, [(0, 3, "the")])) == ""
    expect edits_in(receive("other")) == ["behind 0..3 the"]
  })
}

test "a shutdown tells an editor that's waiting for a reply" with scenarios {
  with_relay(() => {
    join_plugin("silent")
    join_editor("teh")
    expect send("editor", request(1, 0, 3, deadline_ms: 60_000)) == ""
    since = checkpoint()
    send_sigterm()
    expect since.exit_codes() == [0]
    expect checkpoint().at - since.at < 1000
    expect code_of(receive("editor")) == "shutting_down"
  })
}

// ## Answers that have too much

// The fields of an answer with that many lone edits, grouped edits, hints and watched ranges.
fn fields_with(lone: Size = 0, grouped: Size = 0, hints: Size = 0, watched: Size = 0) -> Text {
  groups = if grouped == 0 {
    ""
  } else {
    group("Many", List.filled(grouped, (0, 0, "")), List.filled(watched, (0, 0)))
  }

  "\"edits\":{edit_list(List.filled(lone, (0, 3, "")))},"
    + "\"hints\":{edit_list(List.filled(hints, (0, 3, "")))},\"groups\":[{groups}]"
}

const refusal = `{"type":"reply","id":1,"document":"a","version":1,"edits":[],"hints":[],`
  + `"set_aside":[],"plugins":[{"name":"fmt","status":"refused","stale":0,"outside":0}]}`

test "an answer that has too much is refused, and costs another editor nothing" with scenarios {
  fields = each(
    fields_with(lone: 10_001, hints: 1),
    fields_with(lone: 1, hints: 10_001),
    fields_with(grouped: 1, watched: 10_001),
  )
  with_relay(() => {
    join_plugin("fmt")
    for name in ["ann", "bob"] {
      join_editor("teh", name)
      expect send(name, request(1, 0, 3, deadline_ms: 30_000)) == ""
    }

    ids = receive("fmt").lines().map(line => id_in(line))
    expect send("fmt", answer_with(ids[0], fields)) == ""
    expect receive("ann") == refusal
    expect send("fmt", answer(ids[1], [(0, 3, "the")])) == ""
    expect edits_in(receive("bob")) == ["fmt 0..3 the"]
  })
}

test "whatever an answer's size, only its own request is affected" with scenarios {
  (lone, grouped) = each((1, 1), (9999, 1), (10_000, 1), (0, 10_000), (0, 10_001), (5001, 5000))
  (hints, watched) = each((0, 0), (10_000, 10_000), (10_001, 0), (0, 10_001))
  fields = fields_with(lone, grouped, hints, watched)
  fits = lone + grouped <= 10_000 and hints <= 10_000 and watched <= 10_000
  with_relay(() => {
    join_plugin("fmt")
    join_plugin("spell")
    ask_about("teh cat")
    id = id_in(receive("fmt"))

    // Only the first answer counts, whichever of them has too much.
    expect send("fmt", answer_with(id, fields)) == ""
    expect send("fmt", answer(id, [(0, 3, "second")])) == ""
    expect send("fmt", answer_with(id, fields_with(lone: 10_001))) == ""
    respond("spell", [(4, 7, "dog")])
    line = read_lines("editor", "", 1)[0]
    combined = reply_in(line).combined.value
    if fits {
      expect statuses_in(line) == ["fmt answered", "spell answered"]
      expect combined.hints.size == hints and verdicts_in(line).size == 1
    } else {
      expect statuses_in(line) == ["fmt refused", "spell answered"]
      expect counts_in(line)[0] == "fmt: 0 outside, 0 stale" and combined.groups is none
      expect combined.edits.size == 1
        and combined.hints.is_empty()
        and combined.set_aside.is_empty()
    }

    expect edits_in(line).last() == "spell 4..7 dog" and not line.contains("second")
    expect send("editor", request(2, 0, 3)) == ""
    respond("fmt", [(0, 3, "the")])
    respond("spell", [])
    expect edits_in(receive("editor")) == ["fmt 0..3 the"]
  })
}

test "an answer that has too much and another fault is still a bad message" with scenarios {
  last = each(`{"start":2,"end":1,"text":""}`, `{"start":0,"end":1}`, "null")
  with_relay(() => {
    join_plugin("fmt")
    ask_about("teh")
    edits = edit_list(List.filled(10_001, (0, 0, ""))).replace("]", ",{last}]")
    line = answer_with(id_in(receive("fmt")), "\"edits\":{edits}")
    expect code_of(read_lines("fmt", "{line}\n", 1)[0]) == "bad_message"
    expect statuses_in(receive("editor")) == ["fmt disconnected"]
  })
}

// ## Everyone at once

// All that one editor is sent, while another has a document called "a" or has nothing.
fn transcript_beside(secret: Str?) -> List<Text> {
  var transcript = List<Text>()
  with_relay(() => {
    join_plugin("silent")
    if secret is some(text) {
      join_editor(text, "ann")
      expect send("ann", List.filled_by(128, id => request(id, 0, 3, 60_000)).join("\n")) == ""
    }

    lines = [
      editor_hello(),
      request(1, 0, 0),
      change(2, 0, 0, "x"),
      `{"type":"close","document":"a"}`,
      open("mine"),
      request(1, 0, 5),
      request(1, 0, 4, deadline_ms: 0),
      request(2, 0, 4),
      open("again"),
    ]
    for line in lines { transcript.push(send("bob", line)) }
    if secret is not none { expect receive("ann") == "" }
  })

  transcript
}

test "nothing that an editor is sent depends on another's documents or requests" with scenarios {
  alone = transcript_beside(none)
  expect alone.count(line => not line.is_empty()) == 6
  expect transcript_beside("Ann's diary") == alone
}

// Plays a plugin that puts the first word of each of two documents in brackets.
fn bracket_first_words(name: Str) {
  answers = read_lines(name, "", 2).map(line => {
    asked = json.parse(line)
    word = asked.at("text").text()[..3]
    answer(asked.at("id").int(), [(0, 3, "[{word}]")]) + "\n"
  })

  _ = write_bytes(name, answers.join(""), 10ms)
}

// Plays an editor that types at the start while its request is out, and checks the reply against
// whichever version it names.
fn ask_and_type(name: Str) {
  early = write_bytes(name, request(1, 0, 3, deadline_ms: 20_000) + "\n", 1ms).bytes().utf8_lossy()
  late = read_lines(name, change(2, 0, 0, "..") + "\n", if early.is_empty() { 1 } else { 0 })
  line = early + late.join("\n")
  at = if reply_in(line).version == 2 { 2 } else { 0 }
  expect edits_in(line) == ["first {at}..{at + 3} [{name}]"]
  expect reply_in(line).combined.value.set_aside.map(each => each.suggestion.source) == ["second"]
}

test "editors and plugins that act at once each get what's theirs" with scenarios {
  with_relay(() => {
    join_plugin("first")
    join_plugin("second")
    join_editor("ann", "ann")
    join_editor("bob", "bob")
    simulate(only: [], () => {
      _ = tasks.all(
        () => ask_and_type("ann"),
        () => ask_and_type("bob"),
        () => bracket_first_words("first"),
        () => bracket_first_words("second"),
      )
    })
  })
}
