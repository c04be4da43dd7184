# Many Plugins, One Editor

A relay that presents several language plugins to an editor as one. It passes each request to the plugins that cover that part of the document, moves their suggestions past whatever was typed in the meantime, sets aside edits that collide, and sends one reply that names each suggestion's source.

    stet build
    tmp/main --port 7000

It listens on 127.0.0.1 and saves nothing. Anyone on this machine can join, and a plugin sees the whole text of the documents that it's asked about. So on a shared machine, set `TOKENS=editor:TOKEN,spell:TOKEN,…` with a random token for the editors and for each plugin's name. Each first message then needs its `"token"`.

## Try it
With the relay running, this Python plays a plugin and an editor:

```python
import json, socket

def dial(**hello):
    peer = socket.create_connection(("127.0.0.1", 7000)).makefile("rw")
    send(peer, **hello)
    peer.readline()  # {"type":"welcome"}
    return peer

def send(peer, **message):
    print(json.dumps(message), file=peer, flush=True)

spell = dial(type="plugin", name="spell", kinds=["fix"], languages=["*"])
editor = dial(type="editor")
send(editor, type="open", document="a.txt", language="prose", version=1, text="teh cat")
send(editor, type="request", id=1, document="a.txt", kind="fix", start=0, end=7)
send(editor, type="change", document="a.txt", version=2, start=0, end=0, text="See ")

asked = json.loads(spell.readline())  # The plugin sees "teh cat".
send(spell, type="answer", id=asked["id"], edits=[{"start": 0, "end": 3, "text": "the"}])
print(editor.readline())
```

The edit comes back four places further on:

    {"type":"reply","id":1,"document":"a.txt","version":2,"edits":[{"source":"spell","start":4,"end":7,"text":"the"}],"hints":[],"set_aside":[],"plugins":[{"name":"spell","status":"answered","stale":0,"outside":0}]}

## The protocol
Each message is one line of JSON over TCP, and its `type` says what it is. Positions count Unicode code points from 0, and `end` is exclusive. Fields in brackets are optional. The first message is `editor` or `plugin`, and gets `welcome`.

| An editor sends | With | |
|-|-|-|
| `editor` | [token] | Several may connect, each with its own documents. |
| `open` | document, language, version, text | `version` is any integer of the editor's. |
| `change` | document, version, start, end, text | `text` has replaced that range. |
| `close` | document | |
| `request` | id, document, kind, start, end, [regions], [deadline_ms] | `kind` is any word that plugins know, such as `format`. `regions` lists the parts in other languages, as `{start, end, language}`. The deadline is 1,000 ms by default. |

| A plugin sends | With | |
|-|-|-|
| `plugin` | name, kinds, languages, [priority], [token] | The language `*` is all of them. The higher priority wins a collision, and the default is 0. |
| `answer` | id, [edits], [hints] | Each is `{start, end, text}`, in the text that came with the request. An edit replaces its range. A hint is for showing, as a completion or a warning is. |

| The relay sends | With | |
|-|-|-|
| `request`, to a plugin | id, kind, document, start, end, regions, deadline_ms, text | `regions` are the parts that this plugin covers, and `deadline_ms` is the time left. |
| `reply`, to the editor | id, document, version, edits, hints, set_aside, plugins | It's sent once every plugin that was asked has answered or left, or at the deadline. |
| `error` | code, message, [document], [id] | One that names no document ends the connection. src/protocol.stet lists the codes. |

In a reply:
- Positions fit the text at `version`, which is the last change that the relay had read. **If the editor has sent a later one, it has to shift the edits past that itself, or ask again.**
- `edits` are in the document's order, so apply them from last to first. Then send them as changes, since the relay never applies one.
- `set_aside` has each edit that lost a collision, as `{suggestion, collides_with}`.
- `plugins` has each plugin that was asked. Its `status` is `answered`, `timed_out` or `disconnected`. `stale` counts its suggestions that were dropped because their text had changed, and `outside` those that strayed from its regions.

| At most | |
|-|-|
| A document | 1,048,576 characters, and a name of 4,096 bytes |
| A line | 16 MiB, or 64 KiB for the first |
| An editor | 1,000 open documents, and 128 requests waiting |
| A request | 10,000 regions, and a deadline of 60 s |
| Plugins | 32, each with 64 kinds and 64 languages. A name, a kind or a language has 64 bytes |
| An answer | 10,000 edits and 10,000 hints |

## What's proved
These are about the code that keeps a document and combines the answers to a request.
- The edits in a reply never overlap, and no two insert at one place.
- A suggestion that's moved lands on the same characters that its plugin was shown, in the same order and with nothing between them.
- A change never costs a suggestion its text if that text lies wholly before or after the change. For an insertion, which has no text, that's only tested.
- Each suggestion whose text is intact, and that passes the test of its plugin's regions, is in the reply or set aside, under that plugin's name. Nothing else is.
- An edit is set aside only if it collides with one that's in the reply, from the plugin that `collides_with` names.
- The wait that's worked out for an editor never runs past any of its deadlines, and a request whose deadline has come is always found to be due.

## What's only tested
- That a reply really goes out at its deadline, beside plugins that are silent, stop halfway through a line or stop reading, and that each request gets exactly one response.
- Which plugins are asked, the test of a plugin's regions, and who wins a collision.
- That text which a change resends as it was counts as unchanged.
- Reading and writing messages, tokens, the limits, and handing the right document and answers to the proved code.

src/main.tests runs the whole relay on a simulated network. test/run.py runs the built one, against a model with random typing, and at the largest sizes.

## The source
| In src/ | |
|-|-|
| span, drift, document | A document's text, and where it has gone since each request |
| coverage, merge, reply | Who covers what, collisions, and the combined reply |
| switchboard | What the connections share: plugins, questions and answers |
| desk | One editor's documents and deadlines |
| protocol, wire, talk, editor, plugin, main | Messages and connections |
