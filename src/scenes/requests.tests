// Which plugins are asked, and what the editor gets back.
import json
import server/scenarios { wait }
import ./messages {
  answer, change, code_of, deadline_in, edits_in, field_of, id_in, open, reply_in, request,
  statuses_in, type_or_code_of,
}
import ./peers {
  ask_about, join_editor, join_plugin, read_lines, receive, respond, send, with_relay,
}

test "answers are merged, shifted past typing, and named" with scenarios {
  with_relay(() => {
    join_plugin("spell", priority: 1)
    join_plugin("style")
    join_editor("teh cat  sat")
    expect send("editor", request(7, 0, 12)) == ""
    expect send("editor", change(2, 0, 0, "😀 ") + "\n" + change(3, 12, 13, "i")) == ""
    respond("style", [(0, 1, "T"), (7, 9, " "), (9, 12, "sits")])
    expect receive("editor") == ""
    respond("spell", [(0, 3, "the")])

    expect receive("editor")
      == `{"type":"reply","id":7,"document":"a","version":3,"edits":[`
        + `{"source":"spell","start":2,"end":5,"text":"the"},`
        + `{"source":"style","start":9,"end":11,"text":" "}],"hints":[],"set_aside":[`
        + `{"suggestion":{"source":"style","start":2,"end":3,"text":"T"},"collides_with":"spell"}],`
        + `"plugins":[{"name":"spell","status":"answered","stale":0,"outside":0},`
        + `{"name":"style","status":"answered","stale":1,"outside":0}]}`
    wait(10s)
    expect receive("editor") == ""
  })
}

test "an edit that changes nothing still wins a collision" with scenarios {
  with_relay(() => {
    join_plugin("fmt")
    join_plugin("spell")
    ask_about("teh cat")
    respond("spell", [(0, 3, "the")])
    respond("fmt", [(0, 7, "teh cat")])
    line = receive("editor")
    expect edits_in(line) == ["fmt 0..7 teh cat"]
    expect field_of(line, "set_aside")
      == `[{"suggestion":{"source":"spell","start":0,"end":3,"text":"the"},"collides_with":"fmt"}]`
  })
}

test "requests on two documents each get their own text, answers and version" with scenarios {
  with_relay(() => {
    join_plugin("spell")
    join_editor("teh")
    about_b = request(2, 0, 3, document: "b")
    lines = [open("dgo", "b"), request(1, 0, 3), about_b, change(8, 0, 0, "a ", "b")]
    expect send("editor", lines.join("\n")) == ""
    asked = receive("spell").lines().map(line => json.parse(line))
    expect asked.map(each => each.at("text").text()) == ["teh", "dgo"]

    expect send("spell", answer(asked[1].at("id").int(), [(0, 3, "dog")])) == ""
    second = receive("editor")
    expect second.starts_with(`{"type":"reply","id":2,"document":"b","version":8,`)
    expect edits_in(second) == ["spell 2..5 dog"]

    expect send("spell", answer(asked[0].at("id").int(), [(0, 3, "the")])) == ""
    first = receive("editor")
    expect first.starts_with(`{"type":"reply","id":1,"document":"a","version":1,`)
    expect edits_in(first) == ["spell 0..3 the"]
  })
}

test "requests that the editor gave one id each get their own reply" with scenarios {
  with_relay(() => {
    join_plugin("p")
    join_editor("teh")
    expect send("editor", request(5, 0, 3) + "\n" + request(5, 0, 3)) == ""
    ids = receive("p").lines().map(line => id_in(line))
    expect ids.size == 2 and ids[0] != ids[1]

    expect send("p", answer(ids[1], [(0, 3, "B")])) == ""
    expect send("p", answer(ids[0], [(0, 3, "A")])) == ""
    replies = receive("editor").lines()
    expect replies.map(line => id_in(line)) == [5, 5]
    expect replies.map(line => edits_in(line).join(",")) == ["p 0..3 B", "p 0..3 A"]
  })
}

test "a plugin hears only of requests about what it covers" with scenarios {
  with_relay(() => {
    join_plugin("black", language: "python")
    join_plugin("spell", language: "prose")
    join_plugin("words", kind: "complete")
    join_editor("run x=1 now")
    regions = `[{"start":4,"end":7,"language":"python"}]`
    expect send("editor", request(7, 5, 6, regions: regions)) == ""
    expect receive("spell") == "" and receive("words") == ""
    asked = receive("black")
    id = id_in(asked)
    expect asked
      == "\{\"type\":\"request\",\"id\":{id},"
        + `"kind":"fix","document":"a","start":5,`
        + `"end":6,"regions":`
        + regions
        + ",\"deadline_ms\":5000,\"deadline_at_ms\":{deadline_in(asked)},"
        + `"text":"run x=1 now"}`

    expect send("spell", answer(id, [(0, 3, "unasked")])) == ""
    expect send("black", answer(id, [(5, 6, " = "), (0, 3, "Run")])) == ""
    expect edits_in(receive("editor")) == ["black 5..6  = "]
  })
}

test "a request that no plugin covers is answered at once" with scenarios {
  with_relay(() => {
    join_editor("abc")
    expect statuses_in(send("editor", request(1, 0, 3))).is_empty()
  })
}

test "a request that's refused says which it was" with scenarios {
  with_relay(() => {
    join_plugin("silent")
    join_editor("teh")
    expect send("editor", request(1, 0, 4))
      == `{"type":"error","code":"out_of_range","message":"that's past the end of the document",`
        + `"document":"a","id":1}`
    regions = `[{"start":0,"end":4,"language":"js"}]`
    expect code_of(send("editor", request(2, 0, 3, regions: regions))) == "bad_regions"

    expect send("editor", List.filled_by(128, id => request(id, 0, 3)).join("\n")) == ""
    expect code_of(send("editor", request(128, 0, 3))) == "too_many_requests"
    wait(5s)
    expect receive("editor").lines().map(line => reply_in(line).id) == List.filled_by(128, id => id)
  })
}

test "a request may have 10,000 regions" with scenarios {
  (count, expected) = each((10_000, "reply"), (10_001, "bad_message"))
  regions = List.filled_by(count, at => {
    json.object().put("start", at).put("end", at + 1).put("language", "js").finish()
  })

  with_relay(() => {
    join_editor("a".repeat(count))
    line = request(1, 0, count, regions: "[{regions.join(",")}]")
    expect type_or_code_of(read_lines("editor", "{line}\n", 1)[0]) == expected
  })
}

test "a region's language has a name's limit" with scenarios {
  with_relay(() => {
    join_plugin("spell")
    join_editor("teh")
    regions = `[{"start":0,"end":1,"language":"` + "x".repeat(65) + `"}]`
    expect send("editor", request(1, 0, 3, regions: regions)).contains("bad_message")
    expect receive("spell") == ""
  })
}

test "a request whose document is closed, reopened or lost gets one error" with scenarios {
  with_relay(() => {
    join_plugin("slow")
    join_editor("teh")
    expect send("editor", request(7, 0, 3)) == ""
    ending = each(`{"type":"close","document":"a"}`, open("new"), change(2, 9, 9, ""))
    responses = send("editor", ending)
    about_request = responses.lines().filter(line => line.contains(`"id":7`))
    expect about_request.map(line => code_of(line)) == ["closed"]

    respond("slow", [(0, 3, "the")])
    wait(10s)
    expect receive("editor") == ""
  })
}
