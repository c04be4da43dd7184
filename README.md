# Many Plugins, One Editor

This relay lets spelling, formatting and completion plugins work side by side on one file, while the editor deals with them as one. The editor and the plugins each connect to it. It passes each request to the plugins that cover that part of the document, moves their suggestions past whatever was typed in the meantime, and sets aside edits that collide. The editor gets one reply, which names each suggestion's source.

## Try it
Build the relay, and start it:

    stet build
    tmp/main --port 7000

Then run this with `python3` in another terminal. It plays a spelling plugin, and an editor whose user types while the plugin works.

```python
import json, socket

def dial(**hello):
    peer = socket.create_connection(("127.0.0.1", 7000)).makefile("rw")
    send(peer, **hello)
    peer.readline()  # {"type":"welcome"}
    return peer

def send(peer, **message):
    print(json.dumps(message), file=peer, flush=True)

spell = dial(type="plugin", name="spell", kinds=["fix"], languages=["*"])
editor = dial(type="editor")
send(editor, type="open", document="a.txt", language="prose", version=1, text="teh cat")
send(editor, type="request", id=1, document="a.txt", kind="fix", start=0, end=7)
send(editor, type="change", document="a.txt", version=2, start=0, end=0, text="See ")

asked = json.loads(spell.readline())  # The plugin sees "teh cat".
send(spell, type="answer", id=asked["id"], edits=[{"start": 0, "end": 3, "text": "the"}])
print(editor.readline())
```

The edit comes back four places further on:

    {"type":"reply","id":1,"document":"a.txt","version":2,"edits":[{"source":"spell","start":4,"end":7,"text":"the"}],"hints":[],"set_aside":[],"plugins":[{"name":"spell","status":"answered","stale":0,"outside":0}]}

The relay listens on 127.0.0.1 and saves nothing. **Anyone on this machine can join, and a plugin sees the whole text of the documents that it's asked about.** So on a shared machine, set `TOKENS=editor:TOKEN,spell:TOKEN,…` with a random token for the editors and for each plugin's name. Each first message then needs its `"token"`.

## The protocol
Each message is one line of JSON over TCP, and its `type` says what it is. Positions count Unicode code points from 0, and `end` is exclusive. Fields in brackets are optional. The first message is `editor` or `plugin`, and the relay answers it with `welcome`.

| An editor sends | With | |
|-|-|-|
| `editor` | [token] | Several may connect, and each has its own documents. |
| `open` | document, language, version, text | `version` is any integer of the editor's. |
| `change` | document, version, start, end, text | `text` has replaced that range. |
| `close` | document | |
| `request` | id, document, kind, start, end, [regions], [deadline_ms], [only_range] | `kind` is any word that plugins know, such as `format`. `regions` lists the parts in other languages as `{start, end, language}`, and they can't overlap or run past the end. The deadline is 1,000 ms by default, and `only_range` is `false`. |

| A plugin sends | With | |
|-|-|-|
| `plugin` | name, kinds, languages, [priority], [token] | It's asked when a request is of one of its kinds, and some of the range is in one of its languages. The language `*` is all of them. The priority is 0 by default. |
| `answer` | id, [edits], [hints], [groups] | An edit or a hint is `{start, end, text}`, in the text that came with the request. An edit replaces its range. A hint is only for showing, as a completion or a warning is. |

| The relay sends | With | |
|-|-|-|
| `request`, to a plugin | id, kind, document, start, end, regions, deadline_ms, deadline_at_ms, text | `regions` are the parts that this plugin covers, and it may suggest anything within them. |
| `reply`, to the editor | id, document, version, edits, hints, set_aside, plugins, [groups] | It's sent once every plugin that was asked has answered or left, or at the deadline. |
| `error` | code, message, [document], [id] | One that names no document ends the connection. src/protocol.stet lists the codes. |

### Reading a reply
- Positions fit the text at `version`, which is the last change that the relay had read. **If the editor has sent a later one, it has to shift the edits past that itself, or ask again.**
- `edits` are in the document's order, so apply them from last to first. Then send them as changes, since the relay never applies one.
- Plugins rank by higher priority and then by earlier name, and the higher rank wins a collision. `set_aside` has each lone (ungrouped) edit that lost, as `{suggestion, collides_with}`.
- `plugins` has each plugin that was asked, by rank. Its `status` is `answered`, `refused`, `timed_out` or `disconnected`. `stale` counts its lone edits and hints that were dropped because their text had changed, and `outside` counts those that strayed from its regions.

A change replaces the whole range that it names, even where the new characters are the same as the old. So once you've applied an edit and sent it as a change, the same edit in a second reply is stale. **An editor that resends whole lines loses the late suggestions on those lines,** so send just what changed.

### Answering in time
A request's `id` is the relay's own number, a positive integer below 2^53. An answer is ignored if it's late, or is to an earlier run's request. Each run's ids count up from a random place, so there's less than one chance in 10^12 that an old id is among a thousand that are waiting.

`deadline_at_ms` is when the deadline falls by the machine's clock, in milliseconds since 1970 UTC, rounded down. **A plugin should compare it with the clock, and skip any request that it can't finish in time,** which an empty answer does without keeping the reply waiting. Otherwise one that's slower than the typing falls behind, and soon counts in no reply. Setting the clock never moves a deadline, but it makes `deadline_at_ms` wrong in the requests that were already sent. `deadline_ms` is the time that was left when the relay made the message, so it can promise a second when there's none.

### Edits that land together
Sorting imports deletes a line and inserts it elsewhere, and half of that would break the code. So a plugin sends both edits as a group, which lands whole or not at all. A group is `{label, edits, [watch]}`, with one or more edits in any order. This one is for `import sys\nimport os\n`:

    {"type":"answer","id":1,"groups":[{"label":"Sort imports","edits":[{"start":11,"end":21,"text":""},{"start":0,"end":0,"text":"import os\n"}]}]}

`watch` lists the `{start, end}` ranges that the group relies on. One has changed exactly when an edit of that range would have, so an empty one notices typing at that place. They may lie outside the plugin's regions, and they never collide.

Plugins take turns by rank. In a plugin's turn its groups go first, as listed, and then its lone edits. The reply's `groups` has `{source, label, status}` for each group in that order, and is left out if none was sent. A grouped edit has its group's position there as `group`, so that the editor can make the group one step to undo. A group gets the first status that applies, and one that isn't included blocks nothing.

| Status | When |
|-|-|
| `outside` | One of its edits strays from its plugin's regions or, with `only_range`, from the request's range. Or a watched range runs past the end of the text that was sent. |
| `invalid` | Two of its own edits collide. |
| `stale` | The text of one of its edits or watched ranges has changed. |
| `set_aside` | One of its edits collides with an edit that's already in the reply. |
| `included` | Otherwise. |

A group that's set aside also has its `edits`, as they'd have been in the reply. Its `collides_with` names the source of the first edit in the document, of those already in the reply, that collides with any of them.

### Only what's selected
Most formatters work on the whole file, whatever the range. With `"only_range":true`, the reply has only the edits that start at or after the request's start, and end at or before its end. That's judged in the text that came with the request, whatever is typed afterward. The same plugins are sent the same message, and their hints and watched ranges aren't held to the range.

Any other edit is left out and never cut to fit, so a plugin that replaces the whole file in one edit changes nothing unless it's all selected. Such an edit blocks no other, and isn't in `set_aside`. A lone one counts once in `outside`, and never in `stale`. A group that has one is left out whole, and adds nothing to either count.

**`only_range` can keep half of a move that isn't a group.** Say that you select the second line of `import sys\nimport os\n`, and a plugin moves it to the top with two lone edits. The reply has the deletion and not the insertion, so applying it loses that line. The only sign is the count in `outside`. Plugins should send a move as a group.

## Limits
| At most | |
|-|-|
| A document | 1,048,576 characters, and a name of 4,096 bytes |
| A line | 16 MiB, or 64 KiB for the first. Only a reply can be longer, since it holds many answers |
| An editor | 1,000 open documents, and 128 requests waiting |
| A request | 10,000 regions, and a deadline of 60 s |
| Plugins | 32, each with 64 kinds and 64 languages. A name, a kind or a language has 64 bytes |
| An answer | 10,000 edits, lone and grouped together, 10,000 hints and 10,000 watched ranges. A group's label has 1 to 200 bytes |

An answer whose only fault is too many edits, hints or watched ranges is `refused`, and none of it counts. The reply doesn't wait for that plugin, which is told nothing and stays connected. Any other bad message ends the connection, and so does a line that's too long.

A plugin is disconnected once its socket is full and has taken nothing for 60 s, so with small requests a hung one can stay for hours. NOTES.md has the finer rules, and says how late a very large reply can be.

`STET_MEMORY`, such as `2G`, sets the relay's limit on memory, which is otherwise the container's or the machine's. Making a reply takes about three times its size, beside the answers themselves. A request gets the error `full`, with its document and id, if there's no room to accept it or its reply doesn't fit. The editor keeps its connection, its documents and its other requests, and may ask again. But two things can still go wrong:
- **An answer that doesn't fit disconnects its plugin, usually with no error.** Near the limit, that can happen to an answer of any size. The reply then calls the plugin `disconnected`.
- **An editor can be cut off with no error,** and lose its documents and requests. That happens if a document or a line that it sends doesn't fit, or if open documents and waiting answers together take about 87% of the limit.

## What's proved
The proofs go one function at a time, from a message that has been read to one that's ready to be written. They don't cover timing or running out of memory. `stet prove --list-claims` lists every claim.

- **A reply's edits never overlap,** and no two insert at one place.
- **A late suggestion lands on the very characters that its plugin saw,** and an insertion lands between the same two. It's stale exactly when a change has replaced or split that text.
- **No suggestion is made up or lost in combining.** Each is under the name of the plugin that sent it. Every lone edit or hint that's neither stale nor outside is in the reply or set aside, and the counts are exact.
- **A lone edit or a group is set aside only if it collides with an edit that's in the reply,** from a plugin of higher rank or from its own.
- **A group lands whole or not at all,** and has the status that the table gives.
- **A request is queued for just the plugins that it concerns,** and no plugin can edit outside its regions.
- **With `only_range`, a reply changes nothing outside the selection,** whatever has been typed since.
- **Only a plugin's first answer counts,** and it changes no other plugin's. Nothing in a refused answer counts.
- **Each request that's accepted is owed exactly one response.** A reply is made from that request's own answers and document, and names the document's version. A response that's due is sent before that editor's next line is read.
- **A change that fits an open document is applied,** and a valid request is accepted if there's room for it.
- **With TOKENS, a peer is served only once its token has been accepted for its name,** and the editors' token never admits a plugin.

The sizes and ranges in a message are checked as it's read. The relay isn't proved free of panics, and one would end the connection that it happened on.

## What's only tested
- A reply goes out as soon as it's ready, and a silent plugin never holds it past its deadline. On real sockets it has to be within 100 ms, plus any time for which the machine stalled the test, even beside stuck plugins, bursts of changes and very large messages.
- A queued request reaches its plugin, and a timely answer counts even if the plugin is behind, hangs or leaves.
- A request that's refused gets one error, and one that ends in any way is cleared away.
- A request or a reply that doesn't fit in memory gets `full`, and one that plainly fits doesn't. That's tested at a limit of 300 MB. Nothing tests what becomes of an answer or a document that doesn't fit.
- A restarted relay ignores an answer to an earlier run's request, and setting the clock moves no deadline.
- An editor is told nothing about another's documents, and a stranger nothing about the tokens or who has joined.
- Grouped edits take about as long as lone ones, however they're divided. The test allows five times as long.
- Reading and writing messages, passing each to the proved code, comparing tokens, the limits and timeouts, the order of hints, and which wins of one plugin's edits of the very same text are only tested too.

`stet test --scripts` runs the tests. Those in src/scenes/ run the whole relay on a simulated network. test/run.py runs the built one against a model with random typing, at the largest sizes, with little memory, and against the clock.

## The source
| In src/ | What it holds |
|-|-|
| span, drift, document | A document's text, and where it has gone since each request |
| answer, coverage, outcome | What a plugin sends, where it may edit, and its rank |
| lone, group, merge | Moving lone edits and hints, deciding groups, and collisions |
| reply, reply/ | The combined reply, each plugin's turn, and their proofs |
| switchboard | What the connections share: plugins, questions and answers |
| desk | One editor's documents and deadlines |
| name, protocol, wire, talk, editor, plugin, main | Messages and connections |
| work, memory | Keeping long work off the serving core, and the rules on memory |
