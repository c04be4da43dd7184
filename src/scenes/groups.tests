// Edits that land together or not at all.
import json
import server/scenarios
import ./messages { answer_with, edits_in, field_of, group, id_in, reply_in, verdicts_in }
import ./peers { ask_about, join_plugin, receive, respond, send, with_relay }

fn reply_to_sorting(typed: Str) -> Text {
  join_plugin("sort")
  ask_about("import sys\nimport os\n", typed)
  respond("sort", [], [group("Sort imports", [(11, 21, ""), (0, 0, "import os\n")])])
  receive("editor")
}

test "a group's edits land together, and name their group" with scenarios {
  with_relay(() => {
    expect reply_to_sorting("")
      == `{"type":"reply","id":1,"document":"a","version":1,"edits":[`
        + `{"source":"sort","start":0,"end":0,"text":"import os\n","group":0},`
        + `{"source":"sort","start":11,"end":21,"text":"","group":0}],"hints":[],"set_aside":[],`
        + `"plugins":[{"name":"sort","status":"answered","stale":0,"outside":0}],`
        + `"groups":[{"source":"sort","label":"Sort imports","status":"included"}]}`
  })
}

test "typing at the top while imports are sorted loses no import" with scenarios {
  with_relay(() => {
    expect reply_to_sorting("#!x\n")
      == `{"type":"reply","id":1,"document":"a","version":2,"edits":[],"hints":[],"set_aside":[],`
        + `"plugins":[{"name":"sort","status":"answered","stale":0,"outside":0}],`
        + `"groups":[{"source":"sort","label":"Sort imports","status":"stale"}]}`
  })
}

fn reply_to_renaming(priority: Int) -> Text {
  join_plugin("rename", priority: priority)
  join_plugin("spell", priority: 1)
  join_plugin("style", priority: -1)
  ask_about("cnt = 1\nprint(cnt)\n", "# a\n")
  respond("rename", [], [group("Rename", [(0, 3, "count"), (14, 17, "count")])])
  respond("spell", [(14, 17, "cent")])
  respond("style", [(0, 3, "CNT")])
  receive("editor")
}

const renamed = `[{"source":"rename","start":4,"end":7,"text":"count","group":0},`
  + `{"source":"rename","start":18,"end":21,"text":"count","group":0}]`

test "a rename that collides in one place is set aside whole, and blocks nothing" with scenarios {
  with_relay(() => {
    line = reply_to_renaming(priority: 0)
    expect field_of(line, "edits")
      == `[{"source":"style","start":4,"end":7,"text":"CNT"},`
        + `{"source":"spell","start":18,"end":21,"text":"cent"}]`
    expect field_of(line, "set_aside") == "[]"
    expect field_of(line, "groups")
      == `[{"source":"rename","label":"Rename","status":"set_aside","edits":`
        + renamed
        + `,"collides_with":"spell"}]`
  })
}

test "a rename of higher rank sets the lone edits aside" with scenarios {
  with_relay(() => {
    line = reply_to_renaming(priority: 2)
    expect field_of(line, "edits") == renamed and verdicts_in(line) == ["included"]
    expect field_of(line, "set_aside")
      == `[{"suggestion":{"source":"spell","start":18,"end":21,"text":"cent"},`
        + `"collides_with":"rename"},{"suggestion":{"source":"style","start":4,"end":7,`
        + `"text":"CNT"},"collides_with":"rename"}]`
  })
}

test "a plugin's groups go first, as listed, and then its lone edits" with scenarios {
  with_relay(() => {
    join_plugin("p")
    ask_about("abcdef")
    respond(
      "p",
      [(0, 2, "L")],
      [
        group("A", [(1, 3, "A")]),
        group("B", [(2, 4, "B"), (5, 6, "B")]),
        group("C", [(3, 6, "C")]),
      ],
    )
    line = receive("editor")
    expect verdicts_in(line) == ["included", "set_aside", "included"]
    expect json.parse(line).at("groups").item(1).at("collides_with").text() == "p"
    expect field_of(line, "set_aside")
      == `[{"suggestion":{"source":"p","start":0,"end":2,"text":"L"},"collides_with":"p"}]`
    expect field_of(line, "edits")
      == `[{"source":"p","start":1,"end":3,"text":"A","group":0},`
        + `{"source":"p","start":3,"end":6,"text":"C","group":2}]`
  })
}

test "a group that watches the end of a word is stale if the user types there" with scenarios {
  (typed, at, verdict, edits) = each(("n", 3, "stale", ""), ("x ", 0, "included", "p 2..5 print"))
  with_relay(() => {
    join_plugin("p")
    ask_about("pri", typed, at)
    respond("p", [], [group("Complete", [(0, 3, "print")], watch: [(3, 3)])])
    line = receive("editor")
    expect verdicts_in(line) == [verdict] and edits_in(line).join(",") == edits
  })
}

test "a group that's outside or invalid isn't counted against its plugin" with scenarios {
  with_relay(() => {
    join_plugin("p", language: "css")
    ask_about("ab cd", regions: `[{"start":3,"end":5,"language":"css"}]`)
    respond(
      "p",
      [],
      [
        group("Strays", [(3, 4, "x"), (0, 1, "x")]),
        group("Twice", [(4, 4, "x"), (4, 4, "y")]),
        group("Fits", [(3, 5, "z")], watch: [(0, 2)]),
        group("Too far", [(3, 4, "x")], watch: [(0, 6)]),
      ],
    )
    line = receive("editor")
    expect verdicts_in(line) == ["outside", "invalid", "included", "outside"]
    expect edits_in(line) == ["p 3..5 z"]
    expect reply_in(line).combined.value.plugins[0].outside == 0
  })
}

test "an empty list of groups gives the reply none" with scenarios {
  with_relay(() => {
    join_plugin("p")
    ask_about("teh")
    _ = send("p", answer_with(id_in(receive("p")), `"groups":[]`))
    expect receive("editor").ends_with(`"status":"answered","stale":0,"outside":0}]}`)
  })
}
