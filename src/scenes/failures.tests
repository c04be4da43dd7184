// Peers that leave, stall or talk nonsense, and a relay that's stopped.
import json
import server/scenarios { checkpoint, close, move_clock, send_sigterm, wait, write_bytes }
import ./messages {
  answer, answer_with, code_of, edits_in, hello, id_in, reply_in, request, statuses_in, welcome,
}
import ./peers { ask_about, join_editor, join_plugin, read_lines, receive, send, with_relay, write }

test "a plugin that leaves or talks nonsense isn't waited for" with scenarios {
  with_relay(() => {
    join_plugin("flaky")
    join_editor("teh")
    expect send("editor", request(1, 0, 3)) == ""
    id = id_in(receive("flaky"))
    nonsense = each("", "oops", answer(id, [(2, 1, "x")]), answer_with(id, `"edtis":[]`))
    if nonsense.is_empty() {
      close("flaky")
    } else {
      expect code_of(send("flaky", nonsense)) == "bad_message"
    }

    expect statuses_in(receive("editor")) == ["flaky disconnected"]
  })
}

test "a plugin that talks nonsense is sent the rest of its line, and then why" with scenarios {
  with_relay(() => {
    join_plugin("flaky")
    join_editor("a".repeat(100_000))  // The request fills the plugin's socket.
    expect send("editor", request(1, 0, 3)) == ""
    lines = read_lines("flaky", "oops\n", 2)
    expect json.parse(lines[0]).at("text").text().size == 100_000
    expect code_of(lines[1]) == "bad_message"
  })
}

test "a peer may be silent between messages, but for only 60 s within one" with scenarios {
  with_relay(() => {
    join_plugin("plugin")
    join_editor("teh")
    peer = each("editor", "plugin", "stranger")
    if peer != "stranger" { wait(5m) }
    expect write(peer, if peer == "stranger" { "" } else { `{"type":` }) == ""
    wait(58s)
    expect not write_bytes(peer, "", 10ms).is_closed()
    wait(3s)
    expect write_bytes(peer, "", 10ms).is_closed()
  })
}

test "a plugin is disconnected once its full socket has taken nothing for 60 s" with scenarios {
  with_relay(() => {
    join_plugin("stuck")
    join_editor("a".repeat(100_000))  // The request fills the plugin's socket.
    expect reply_in(read_lines("editor", request(1, 0, 3, deadline_ms: 100) + "\n", 1)[0]).id == 1
    wait(55s)
    expect code_of(send("early", hello("stuck"))) == "name_taken"
    wait(10s)
    expect send("late", hello("stuck")) == welcome
  })
}

// ## Shutdowns and restarts

test "a shutdown doesn't wait for an idle plugin" with scenarios {
  with_relay(() => {
    expect send("spell", hello("spell")) == welcome
    since = checkpoint()
    send_sigterm()
    expect since.exit_codes() == [0]
    expect checkpoint().at - since.at < 1000
    expect code_of(receive("spell")) == "shutting_down"
  })
}

test "a shutdown tells an editor that's waiting for a reply" with scenarios {
  with_relay(() => {
    join_plugin("silent")
    join_editor("teh")
    expect send("editor", request(1, 0, 3, deadline_ms: 60_000)) == ""
    since = checkpoint()
    send_sigterm()
    expect since.exit_codes() == [0]
    expect checkpoint().at - since.at < 1000
    expect code_of(receive("editor")) == "shutting_down"
  })
}

// Kills the relay, and starts it again. Its peers have to dial in again.
fn restart(connections: [Str]) {
  scenarios.kill()
  for connection in connections { close(connection) }
  scenarios.start([])
}

test "an answer to an earlier run's request is ignored" with scenarios {
  with_relay(() => {
    join_plugin("spell")
    ask_about("teh cat")
    earlier = id_in(receive("spell"))
    restart(["spell", "editor"])

    join_plugin("spell")
    ask_about("rm -i x")
    id = id_in(receive("spell"))
    expect send("spell", answer(earlier, [(0, 3, "the")])) == ""
    expect receive("editor") == ""
    expect send("spell", answer(id, [(3, 5, "-f")])) == ""
    expect edits_in(receive("editor")) == ["spell 3..5 -f"]
  })
}

test "no id is used twice, however the relay is restarted and the clock is set" with scenarios {
  is_clock_set_back = each(true, false)
  with_relay(() => {
    var seen = Set<Int>()
    for count in [3, 1, 128, 128, 2] {
      began = checkpoint().since
      join_plugin("spell")
      join_editor("teh")
      expect send("editor", List.filled_by(count, id => request(id, 0, 3)).join("\n")) == ""
      for line in read_lines("spell", "", count) {
        id = id_in(line)
        expect 0 < id < 1 << 53 and not seen.has(id)
        seen.add(id)
      }

      if is_clock_set_back { move_clock(Duration.from_ms(began - checkpoint().since)) }
      restart(["spell", "editor"])
    }

    expect seen.size == 262
  })
}
