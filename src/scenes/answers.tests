// Answers that count only in part, or not at all.
import json
import server/scenarios { close }
import ./messages {
  answer, answer_with, code_of, counts_in, edit_list, edits_in, field_of, group, id_in, reply_in,
  request, statuses_in, verdicts_in,
}
import ./peers {
  ask_about, join_editor, join_plugin, read_lines, receive, respond, send, with_relay,
}

test "an edit far past the end is counted, and the rest still land" with scenarios {
  with_relay(() => {
    join_plugin("wild")
    join_editor("teh")
    expect send("editor", request(1, 0, 3)) == ""
    respond("wild", [(0, 1 << 56, ""), (1 << 56, 1 << 56, ""), (4, 4, ""), (3, 3, "!")])
    line = receive("editor")
    expect edits_in(line) == ["wild 3..3 !"]
    expect reply_in(line).combined.value.plugins[0].outside == 3
  })
}

test "null in place of a list is a bad message, and none of that answer counts" with scenarios {
  with_relay(() => {
    join_plugin("p")
    ask_about("teh")
    line = answer_with(id_in(receive("p")), `"edits":null,"hints":` + edit_list([(0, 3, "typo")]))
    expect code_of(send("p", line)) == "bad_message"
    reply = receive("editor")
    expect field_of(reply, "hints") == "[]" and statuses_in(reply) == ["p disconnected"]
  })
}

test "an answer for an editor that has left reaches nobody else" with scenarios {
  with_relay(() => {
    join_plugin("slow")
    join_editor("teh")
    expect send("editor", request(1, 0, 3)) == ""
    id = id_in(receive("slow"))
    close("editor")

    join_editor("new")
    expect send("editor", request(1, 0, 3)) == ""
    _ = send("slow", answer(id, [(0, 3, "the")]))
    expect receive("editor") == ""
  })
}

test "an answer to a request that its plugin hasn't been sent yet is ignored" with scenarios {
  with_relay(() => {
    join_plugin("behind")
    join_plugin("quick", language: "css")
    join_editor("a".repeat(500_000))  // The first request takes "behind" many reads.
    expect send("editor", request(1, 0, 1, deadline_ms: 60_000)) == ""
    join_editor("teh", "other")
    expect send("other", request(2, 0, 3, regions: `[{"start":0,"end":3,"language":"css"}]`)) == ""
    id = id_in(receive("quick"))
    expect send("quick", answer(id, [])) == ""

    lines = read_lines("behind", answer(id, [(0, 3, "unasked")]) + "\n", 2)
    expect id_in(lines[1]) == id and receive("other") == ""
    expect send("behind", answer(id, [(0, 3, "the")])) == ""
    expect edits_in(receive("other")) == ["behind 0..3 the"]
  })
}

// ## Answers that have too much

test "an answer may have 10,000 edits, lone and grouped together" with scenarios {
  groups = List.filled_by(5000, i => group("Pair", [(i, i, ""), (9999 - i, 9999 - i, "")]))
  with_relay(() => {
    join_plugin("p")
    ask_about("a".repeat(10_000))
    id = id_in(read_lines("p", "", 1)[0])
    if each(true, false) {
      _ = send("p", answer(id, [], groups))
      expect edits_in(read_lines("editor", "", 1)[0]) == List.filled_by(10_000, i => "p {i}..{i} ")
    } else {
      line = answer(id, [(10_000, 10_000, "")], groups)
      expect send("p", line) == ""
      expect statuses_in(receive("editor")) == ["p refused"]
    }
  })
}

// The fields of an answer with that many lone edits, grouped edits, hints and watched ranges.
fn fields_with(lone: Size = 0, grouped: Size = 0, hints: Size = 0, watched: Size = 0) -> Text {
  groups = if grouped == 0 {
    ""
  } else {
    group("Many", List.filled(grouped, (0, 0, "")), List.filled(watched, (0, 0)))
  }

  "\"edits\":{edit_list(List.filled(lone, (0, 3, "")))},"
    + "\"hints\":{edit_list(List.filled(hints, (0, 3, "")))},\"groups\":[{groups}]"
}

const refusal = `{"type":"reply","id":1,"document":"a","version":1,"edits":[],"hints":[],`
  + `"set_aside":[],"plugins":[{"name":"fmt","status":"refused","stale":0,"outside":0}]}`

test "an answer that has too much is refused, and costs another editor nothing" with scenarios {
  fields = each(
    fields_with(lone: 10_001, hints: 1),
    fields_with(lone: 1, hints: 10_001),
    fields_with(grouped: 1, watched: 10_001),
  )
  with_relay(() => {
    join_plugin("fmt")
    for name in ["ann", "bob"] {
      join_editor("teh", name)
      expect send(name, request(1, 0, 3, deadline_ms: 30_000)) == ""
    }

    ids = receive("fmt").lines().map(line => id_in(line))
    expect send("fmt", answer_with(ids[0], fields)) == ""
    expect receive("ann") == refusal
    expect send("fmt", answer(ids[1], [(0, 3, "the")])) == ""
    expect edits_in(receive("bob")) == ["fmt 0..3 the"]
  })
}

test "a plugin that's refused and then leaves is still reported as refused" with scenarios {
  with_relay(() => {
    join_plugin("fmt")
    join_plugin("spell")
    join_editor("teh")
    expect send("editor", request(1, 0, 3, deadline_ms: 30_000)) == ""
    respond("fmt", List.filled(10_001, (0, 3, "")))
    close("fmt")
    expect receive("editor") == ""

    bare = json.object().put("type", "answer").put("id", id_in(receive("spell"))).finish()
    expect send("spell", bare) == ""
    expect statuses_in(receive("editor")) == ["fmt refused", "spell answered"]
  })
}

test "whatever an answer's size, only its own request is affected" with scenarios {
  (lone, grouped) = each((1, 1), (9999, 1), (10_000, 1), (0, 10_000), (0, 10_001), (5001, 5000))
  (hints, watched) = each((0, 0), (10_000, 10_000), (10_001, 0), (0, 10_001))
  fields = fields_with(lone, grouped, hints, watched)
  fits = lone + grouped <= 10_000 and hints <= 10_000 and watched <= 10_000
  with_relay(() => {
    join_plugin("fmt")
    join_plugin("spell")
    ask_about("teh cat")
    id = id_in(receive("fmt"))

    // Only the first answer counts, whichever of them has too much.
    expect send("fmt", answer_with(id, fields)) == ""
    expect send("fmt", answer(id, [(0, 3, "second")])) == ""
    expect send("fmt", answer_with(id, fields_with(lone: 10_001))) == ""
    respond("spell", [(4, 7, "dog")])
    line = read_lines("editor", "", 1)[0]
    combined = reply_in(line).combined.value
    if fits {
      expect statuses_in(line) == ["fmt answered", "spell answered"]
      expect combined.hints.size == hints and verdicts_in(line).size == 1
    } else {
      expect statuses_in(line) == ["fmt refused", "spell answered"]
      expect counts_in(line)[0] == "fmt: 0 outside, 0 stale" and combined.groups is none
      expect combined.edits.size == 1
        and combined.hints.is_empty()
        and combined.set_aside.is_empty()
    }

    expect edits_in(line).last() == "spell 4..7 dog" and not line.contains("second")
    expect send("editor", request(2, 0, 3)) == ""
    respond("fmt", [(0, 3, "the")])
    respond("spell", [])
    expect edits_in(receive("editor")) == ["fmt 0..3 the"]
  })
}

test "an answer that has too much and another fault is still a bad message" with scenarios {
  last = each(`{"start":2,"end":1,"text":""}`, `{"start":0,"end":1}`, "null")
  with_relay(() => {
    join_plugin("fmt")
    ask_about("teh")
    edits = edit_list(List.filled(10_001, (0, 0, ""))).replace("]", ",{last}]")
    line = answer_with(id_in(receive("fmt")), "\"edits\":{edits}")
    expect code_of(read_lines("fmt", "{line}\n", 1)[0]) == "bad_message"
    expect statuses_in(receive("editor")) == ["fmt disconnected"]
  })
}
