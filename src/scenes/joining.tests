// Who may join, and under what name.
import json
import tasks
import server/scenarios { close, wait, write_bytes }
import /src/main
import ./messages { code_of, editor_hello, hello, type_or_code_of, welcome }
import ./peers { send, with_relay }

test "a plugin's name is its own until it leaves" with scenarios {
  with_relay(() => {
    expect send("first", hello("spell")) == welcome
    expect code_of(send("second", hello("spell"))) == "name_taken"
    wait(5m)
    expect code_of(send("third", hello("spell"))) == "name_taken"

    close("first")
    wait(10ms)
    expect send("fourth", hello("spell")) == welcome
  })
}

test "of plugins that ask for one name at once, one gets it" with scenarios {
  with_relay(() => {
    replies = simulate(only: [], () => tasks.map_index(3, i => {
      write_bytes("plugin-{i}", hello("spell") + "\n", 1s).bytes().utf8_lossy()
    }))

    expect replies.count(reply => reply.trim() == welcome) == 1
    expect replies.count(reply => reply.contains("name_taken")) == 2
  })
}

test "there's room for 32 plugins" with scenarios {
  with_relay(() => {
    for i in 0..32 { expect send("plugin-{i}", hello("plugin-{i}")) == welcome }
    expect code_of(send("extra", hello("extra"))) == "too_many_plugins"
  })
}

test "a plugin may have 64 kinds and 64 languages" with scenarios {
  (kinds, languages, expected) =
    each((64, 1, "welcome"), (65, 1, "bad_message"), (1, 64, "welcome"), (1, 65, "bad_message"))
  line = json.object()
    .put("type", "plugin")
    .put("name", "p")
    .texts("kinds", List.filled_by(kinds, i => "kind-{i}"))
    .texts("languages", List.filled_by(languages, i => "language-{i}"))
    .finish()
  with_relay(() => { expect type_or_code_of(send("p", line)) == expected })
}

test "a first line may have 65,536 bytes" with scenarios {
  (size, expected) = each((65_536, "welcome"), (65_537, "too_long"))
  line = each(hello("p"), editor_hello())
  with_relay(() => {
    expect type_or_code_of(send("peer", line.pad_end(size))) == expected
  })
}

test "a bad first line closes the connection" with scenarios {
  with_relay(() => {
    line = each(
      "hello",
      "",
      `{"type":"plugin","name":"spell"}`,
      `{"type":"welcome"}`,
      hello(""),
      `{"type":"plugin","name":"a","kinds":[],"languages":[],"priorty":1}`,
    )
    reply = write_bytes("stranger", "{line}\n{hello("spell")}\n", 1s)
    expect code_of(reply.bytes().utf8_lossy()) == "bad_message"
    expect reply.is_closed()
  })
}

test "with TOKENS, each name needs its own token" with scenarios {
  (editors, spells) = ("e".repeat(32), "s".repeat(32))
  scenarios.run(
    main.main,
    settings: ["--port", "8090", "TOKENS=editor:{editors},spell:{spells}"],
    () => {
      refused = [
        editor_hello(),
        editor_hello(spells),
        hello("spell"),
        hello("spell", token: "wrong"),
        hello("spell", token: editors),
        hello("format", token: spells),
        hello("editor", token: editors),  // It would be shown other editors' documents.
      ]
      for i, line in refused {
        reply = write_bytes("stranger-{i}", "{line}\n", 1s)
        expect code_of(reply.bytes().utf8_lossy()) == "bad_token"
        expect reply.is_closed()
      }

      expect send("editor", editor_hello(editors)) == welcome
      expect send("spell", hello("spell", token: spells)) == welcome
    },
  )
}

test "a stranger is told the same, whatever the token is and whoever has joined" with scenarios {
  token = each("s".repeat(32), "s".repeat(31) + "t", "u".repeat(40))
  scenarios.run(main.main, settings: ["--port", "8090", "TOKENS=spell:{token}"], () => {
    if each(true, false) {
      expect send("spell", hello("spell", token: token)) == welcome
    }

    wrong = "s".repeat(31) + "x"
    lines = [hello("spell", token: wrong), hello("unknown", token: wrong), editor_hello(wrong)]
    for i, line in lines {
      expect send("stranger-{i}", line)
        == `{"type":"error","code":"bad_token","message":"that token isn't for that name"}`
    }
  })
}
