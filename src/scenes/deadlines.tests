// When a reply goes out, and what a plugin is told of its deadline.
import json
import server/scenarios { checkpoint, close, move_clock, wait, write_bytes }
import ./messages {
  change, code_of, deadline_in, edits_in, id_in, open, reply_in, request, statuses_in, time_left_in,
}
import ./peers { join_editor, join_plugin, read_lines, receive, respond, send, with_relay, write }

// A read in a scene returns some time after its bytes arrive. `lag_ms` is that time, as measured on
// a request that's refused at once.
data Stopwatch { started_ms: Int, lag_ms: Int }

fn start_stopwatch() -> Stopwatch {
  before = checkpoint().since
  expect code_of(send("editor", request(0, 0, 1 << 30))) == "out_of_range"
  Stopwatch { started_ms: checkpoint().since, lag_ms: checkpoint().since - before }
}

// Waits for the editor's next line. A scene resumes each task up to a millisecond late.
fn Stopwatch.expect_line_at(self, ms: Int) -> Text {
  line = write_bytes("editor", "", 100s).bytes().utf8_lossy()
  elapsed_ms = checkpoint().since - @started_ms - @lag_ms
  expect ms - 2 <= elapsed_ms <= ms + 2
  line
}

test "a silent plugin holds a reply until its deadline and no longer" with scenarios {
  with_relay(() => {
    join_plugin("quick")
    join_plugin("silent")
    join_editor("teh")
    stopwatch = start_stopwatch()
    expect send("editor", request(1, 0, 3, deadline_ms: 2000)) == ""
    respond("quick", [(0, 3, "the")])
    line = stopwatch.expect_line_at(2000)
    expect edits_in(line) == ["quick 0..3 the"]
    expect statuses_in(line) == ["quick answered", "silent timed_out"]

    respond("silent", [(0, 3, "too late")])
    expect receive("editor") == ""
  })
}

test "each request has its own deadline" with scenarios {
  with_relay(() => {
    join_plugin("silent")
    join_editor("teh")
    stopwatch = start_stopwatch()
    lines = request(1, 0, 3, deadline_ms: 60_000) + "\n" + request(2, 0, 3, deadline_ms: 500)
    expect send("editor", lines) == ""
    expect reply_in(stopwatch.expect_line_at(500)).id == 2
    expect reply_in(stopwatch.expect_line_at(60_000)).id == 1
    expect reply_in(send("editor", request(3, 0, 3, deadline_ms: 0))).id == 3
  })
}

test "typing, half a line and a change of date don't move a deadline" with scenarios {
  with_relay(() => {
    join_plugin("mumbler")
    join_editor("teh")
    stopwatch = start_stopwatch()
    expect send("editor", request(1, 0, 3, deadline_ms: 3000)) == ""
    id = id_in(receive("mumbler"))
    expect write("mumbler", "\{\"type\":\"answer\",\"id\":{id},") == ""
    for version in 2..=9 { expect send("editor", change(version, 0, 0, "x")) == "" }
    expect write("editor", `{"type":"close",`) == ""
    move_clock(each(-1h, 1h))
    expect reply_in(stopwatch.expect_line_at(3000)).version == 9

    expect send("editor", `"document":"a"}`) == ""
    expect code_of(send("editor", request(2, 0, 0))) == "not_open"
  })
}

// A change that's sent along with a request has arrived by the time that the reply is ready.
fn version_of_reply_before_typing(deadline_ms: Int) -> Int {
  burst = [request(1, 0, 3, deadline_ms), change(2, 0, 0, "x"), change(3, 0, 0, "y")]
  reply_in(send("editor", burst.join("\n"))).version
}

test "a reply that's due doesn't wait for changes that have arrived" with scenarios {
  with_relay(() => {
    if each(true, false) { join_plugin("silent") }
    join_editor("teh")
    expect version_of_reply_before_typing(deadline_ms: 0) == 1
  })
}

test "a reply that's early waits for changes that have arrived" with scenarios {
  with_relay(() => {
    join_editor("teh")
    expect version_of_reply_before_typing(deadline_ms: 5000) == 3
  })
}

test "a reply that's early waits for a burst or a paste of any size" with scenarios {
  (count, size) = each((1, 5000), (1, 50_000), (40, 1), (60, 1), (500, 1), (20, 2000))
  with_relay(() => {
    join_editor("teh")
    changes = List.filled_by(count, i => change(2 + i, 0, 0, "x".repeat(size)))
    line = send("editor", "{request(1, 0, 3)}\n{changes.join("\n")}")
    expect reply_in(line).version == 1 + count
  })
}

test "a plugin that has stopped reading holds up nobody" with scenarios {
  with_relay(() => {
    join_plugin("stuck", language: "prose")
    join_plugin("quick", kind: "complete")
    join_editor("a".repeat(100_000))
    stopwatch = start_stopwatch()
    lines = request(1, 0, 3, deadline_ms: 2000) + "\n" + request(2, 0, 3, deadline_ms: 3000)
    expect send("editor", lines) == ""

    expect send("editor", open("teh", "b")) == ""
    expect send("editor", request(3, 0, 0, 1000, document: "b", kind: "complete")) == ""
    respond("quick", [(0, 3, "the")])
    expect edits_in(receive("editor")) == ["quick 0..3 the"]
    expect statuses_in(stopwatch.expect_line_at(2000)) == ["stuck timed_out"]
    expect statuses_in(stopwatch.expect_line_at(3000)) == ["stuck timed_out"]
  })
}

test "a plugin is told how long it has" with scenarios {
  with_relay(() => {
    join_plugin("spell")
    join_editor("teh")
    deadline_ms = each(20, 999, 60_000)
    _ = send("editor", request(1, 0, 3, deadline_ms))
    expect deadline_ms - 2 <= time_left_in(receive("spell")) <= deadline_ms
  })
}

test "a plugin that has fallen behind is sent only what's still wanted" with scenarios {
  with_relay(() => {
    join_plugin("behind")
    join_editor("a".repeat(100_000))  // The first request fills the plugin's socket.
    expect send("editor", request(1, 0, 1, deadline_ms: 10_000)) == ""

    // Each of these ends in its own way.
    expect reply_in(send("editor", request(2, 0, 2, deadline_ms: 0))).id == 2
    join_editor("teh", "closer")
    expect send("closer", request(3, 0, 3)) == ""
    expect code_of(send("closer", `{"type":"close","document":"a"}`)) == "closed"
    join_editor("teh", "leaver")
    expect send("leaver", request(4, 0, 3)) == ""
    close("leaver")

    before = checkpoint().since
    expect send("editor", request(5, 0, 5, deadline_ms: 4000)) == ""
    wait(3s)
    lines = read_lines("behind", "", 2)
    expect lines.map(line => json.parse(line).at("end").int()) == [1, 5]
    expect 4000 - (checkpoint().since - before) <= time_left_in(lines[1]) <= 1000
    expect receive("behind") == ""
  })
}

test "a plugin that's slow to read a request can tell when its deadline falls" with scenarios {
  with_relay(() => {
    join_plugin("slow")
    join_editor("teh")
    sent_ms = checkpoint().at
    expect send("editor", request(1, 0, 3, deadline_ms: 5000)) == ""
    wait(1s)
    expect 4998 <= deadline_in(receive("slow")) - sent_ms <= 5002
  })
}

test "a reply comes when the clock says what its plugin was told" with scenarios {
  size = each(3, 100_000)  // The second request waits in the plugin's socket, or in the relay.
  deadline_ms = each(2001, 60_000)
  jump = each(0s, -1h, 1234ms)
  with_relay(() => {
    join_plugin("slow")
    join_editor("a".repeat(size))
    if size == 3 { move_clock(jump) }
    stopwatch = start_stopwatch()
    lines = request(1, 0, 3, deadline_ms: 500) + "\n" + request(2, 0, 3, deadline_ms)
    expect send("editor", lines) == ""
    if size != 3 { move_clock(jump) }
    expect reply_in(stopwatch.expect_line_at(500)).id == 1

    wait(1s)
    told_ms = deadline_in(read_lines("slow", "", 2)[1])
    expect reply_in(stopwatch.expect_line_at(deadline_ms)).id == 2
    expect -2 <= checkpoint().at - stopwatch.lag_ms - told_ms <= 2
  })
}
