# Many Plugins, One Editor

A relay that presents several language plugins to an editor as one. It passes each request to the plugins that cover that part of the document, moves their suggestions past whatever was typed in the meantime, sets aside edits that collide, and sends one reply that names each suggestion's source.

    stet build
    tmp/main --port 7000

It listens on 127.0.0.1 and saves nothing. Anyone on this machine can join, and a plugin sees the whole text of the documents that it's asked about. So on a shared machine, set `TOKENS=editor:TOKEN,spell:TOKEN,…` with a random token for the editors and for each plugin's name. Each first message then needs its `"token"`.

## Try it
With the relay running, this Python plays a plugin and an editor:

```python
import json, socket

def dial(**hello):
    peer = socket.create_connection(("127.0.0.1", 7000)).makefile("rw")
    send(peer, **hello)
    peer.readline()  # {"type":"welcome"}
    return peer

def send(peer, **message):
    print(json.dumps(message), file=peer, flush=True)

spell = dial(type="plugin", name="spell", kinds=["fix"], languages=["*"])
editor = dial(type="editor")
send(editor, type="open", document="a.txt", language="prose", version=1, text="teh cat")
send(editor, type="request", id=1, document="a.txt", kind="fix", start=0, end=7)
send(editor, type="change", document="a.txt", version=2, start=0, end=0, text="See ")

asked = json.loads(spell.readline())  # The plugin sees "teh cat".
send(spell, type="answer", id=asked["id"], edits=[{"start": 0, "end": 3, "text": "the"}])
print(editor.readline())
```

The edit comes back four places further on:

    {"type":"reply","id":1,"document":"a.txt","version":2,"edits":[{"source":"spell","start":4,"end":7,"text":"the"}],"hints":[],"set_aside":[],"plugins":[{"name":"spell","status":"answered","stale":0,"outside":0}]}

## Editors should send just what changed
A change replaces the whole range that it names, even where the new characters are the same as the old. So once you've applied an edit and sent it as a change, the same edit in a second reply is stale. An empty range that's replaced with nothing changes nothing.

**The limit is that an editor which resends whole lines loses the late suggestions on those lines.** That goes for edits, hints, groups and watched ranges alike.

## Only what's selected
Most formatters work on the whole file, whatever the range. With `"only_range":true`, the reply has only the edits that are within the request's range. For the second line of `a=1\nb=2\nc=3\n`:

    {"type":"request","id":1,"document":"a.txt","kind":"format","start":4,"end":8,"only_range":true}

If a plugin puts spaces around all three signs, the reply has one edit, and counts the other two:

    "edits":[{"source":"fmt","start":5,"end":6,"text":" = "}]
    "plugins":[{"name":"fmt","status":"answered","stale":0,"outside":2}]

- An edit is within the range if it starts at or after its start, and ends at or before its end. So an insertion on either border is, and an empty range admits only an insertion at that place. That's judged in the text that came with the request, whatever is typed afterward.
- Any other edit is left out, and never cut to fit. So a plugin that replaces the whole file in one edit changes nothing, unless it's all selected. Such an edit isn't in `set_aside`, and blocks no other. A lone one counts once in `outside`, and never in `stale`.
- A group (see below) with any edit beyond the range is left out whole. Its status is `outside`, and it adds nothing to its plugin's count.
- Hints and watched ranges may lie anywhere that they otherwise could. The same plugins are asked, and they're sent the same message.

**`only_range` can keep half of a move that isn't a group.** Say that you select the second line of `import sys\nimport os\n`, and a plugin moves it to the top with two lone edits. The reply has the deletion and not the insertion, so applying it loses that line. The only sign is the count in `outside`. Plugins should send a move as a group.

## Edits that land together
Sorting imports deletes a line and inserts it elsewhere, and half of that would break the code. So a plugin sends both edits as a group, which lands whole or not at all. For `import sys\nimport os\n`:

    {"type":"answer","id":1,"groups":[{"label":"Sort imports","edits":[{"start":11,"end":21,"text":""},{"start":0,"end":0,"text":"import os\n"}]}]}

In the reply, each of its edits has the group's position in `groups`, so that the editor can make them one step to undo:

    "edits":[{"source":"sort","start":0,"end":0,"text":"import os\n","group":0},{"source":"sort","start":11,"end":21,"text":"","group":0}]
    "groups":[{"source":"sort","label":"Sort imports","status":"included"}]

Had the user typed at the top meanwhile, there'd be no edits, and the group would be `stale`.

A group may also `watch` a list of `{start, end}` ranges that it relies on. One has changed exactly when an edit of that range would have, so an empty one notices typing at that place. They may overlap anything and lie outside the plugin's regions, and they never collide.

Plugins take turns by rank. In a plugin's turn its groups go first, as listed, and then its lone edits. A group gets the first status that applies, and one that isn't included blocks nothing:

| Status | When |
|-|-|
| `outside` | One of its edits strays from its plugin's regions or, with `only_range`, from the request's range. Or a watched range runs past the end of the text that was sent. |
| `invalid` | Two of its own edits collide. |
| `stale` | The text of one of its edits or watched ranges has changed. |
| `set_aside` | One of its edits collides with an edit that's already in the reply. |
| `included` | Otherwise. |

## The protocol
Each message is one line of JSON over TCP, and its `type` says what it is. Positions count Unicode code points from 0, and `end` is exclusive. Fields in brackets are optional. The first message is `editor` or `plugin`, and gets `welcome`.

| An editor sends | With | |
|-|-|-|
| `editor` | [token] | Several may connect, each with its own documents. |
| `open` | document, language, version, text | `version` is any integer of the editor's. |
| `change` | document, version, start, end, text | `text` has replaced that range. |
| `close` | document | |
| `request` | id, document, kind, start, end, [regions], [deadline_ms], [only_range] | `kind` is any word that plugins know, such as `format`. `regions` lists the parts in other languages, as `{start, end, language}`. The deadline is 1,000 ms by default. `only_range` is `true` or `false`, which is the default. |

| A plugin sends | With | |
|-|-|-|
| `plugin` | name, kinds, languages, [priority], [token] | The language `*` is all of them. The higher priority wins a collision, and the default is 0. |
| `answer` | id, [edits], [hints], [groups] | An edit or a hint is `{start, end, text}`, in the text that came with the request. An edit replaces its range. A hint is for showing, as a completion or a warning is. A group is `{label, edits, [watch]}`, with one or more edits in any order. |

| The relay sends | With | |
|-|-|-|
| `request`, to a plugin | id, kind, document, start, end, regions, deadline_ms, deadline_at_ms, text | `regions` are the parts that this plugin covers. |
| `reply`, to the editor | id, document, version, edits, hints, set_aside, plugins, [groups] | It's sent once every plugin that was asked has answered or left, or at the deadline. |
| `error` | code, message, [document], [id] | One that names no document ends the connection. src/protocol.stet lists the codes. |

In a request to a plugin:
- `id` is the relay's own number, a positive integer below 2^53. An answer is ignored if it's late, or is to an earlier run's request. Each run's ids start at a random one of 2^52 places, so there's less than one chance in 10^12 that an old id is among a thousand that are waiting.
- `deadline_at_ms` is when the deadline falls by the machine's clock, in whole milliseconds since 1970 UTC, rounded down. **Plugin authors should compare it with the clock, and skip any request that they can't finish in time.** Otherwise a plugin that's slower than the typing falls behind, and soon counts in no reply. An answer with no edits skips one without keeping its reply waiting.
- `deadline_ms` is the time that was left when the relay made the message. It leaves out any time that the request then spent unread, so it can promise a second when there's none.
- Setting the machine's clock never moves a reply's deadline. It does make `deadline_at_ms` wrong in the requests that were already sent.

In a reply:
- Positions fit the text at `version`, which is the last change that the relay had read. **If the editor has sent a later one, it has to shift the edits past that itself, or ask again.**
- `edits` are in the document's order, so apply them from last to first. Then send them as changes, since the relay never applies one.
- `set_aside` has each lone edit that lost a collision, as `{suggestion, collides_with}`.
- `plugins` has each plugin that was asked. Its `status` is `answered`, `refused`, `timed_out` or `disconnected`. `stale` counts its lone edits and hints that were dropped because their text had changed, and `outside` those that strayed from its regions. With `only_range`, `outside` also counts its lone edits that weren't within the range.
- `groups` has `{source, label, status}` for each group that was sent, in order of turns, and is left out if none was. One that's set aside also has its `edits`, as they'd have been if it were included, and `collides_with`. That's the source of the first edit in the document, of those already in the reply, that collides with any of them.

| At most | |
|-|-|
| A document | 1,048,576 characters, and a name of 4,096 bytes |
| A line | 16 MiB, or 64 KiB for the first. Only a reply can be longer, since it holds many answers |
| An editor | 1,000 open documents, and 128 requests waiting |
| A request | 10,000 regions, and a deadline of 60 s |
| Plugins | 32, each with 64 kinds and 64 languages. A name, a kind or a language has 64 bytes |
| An answer | 10,000 edits, lone and grouped together, 10,000 hints and 10,000 watched ranges. A group's label has 1 to 200 bytes |

An answer whose only fault is too many edits, hints or watched ranges is refused by itself, and none of it counts. The reply doesn't wait for that plugin, and gives it the status `refused`, with both counts 0. The plugin is told nothing and stays connected, and a second answer to that request is ignored. Any other bad message ends the connection, and so does a line that's too long.

## When memory is short
`STET_MEMORY`, such as `2G`, sets the relay's limit, which is otherwise the container's or the machine's. A request gets the error `full`, with its document and id, if there's no room to accept it or its reply doesn't fit. The editor keeps its connection, its documents and its other requests, and may ask again. Making a reply takes about three times its size, beside the answers themselves.

That doesn't cover everything that can fill memory:
- **An answer that doesn't fit disconnects its plugin, usually with no error,** so don't count on `full` there. Near the limit, that can happen to an answer of any size. The reply then calls the plugin `disconnected`.
- **An editor can still be cut off with no error,** and lose its documents and requests. That happens if a document or a line that it sends doesn't fit, or if open documents and waiting answers together take about 87% of the limit.

## What's proved
The rules below are proved one function at a time, from a message that has been read to one that's ready to be written. They share two gaps:
- **Running out of memory isn't covered.** The error `full` for a reply that doesn't fit is only tested, and the relay can still cut off a plugin or an editor, as the section above says.
- **Timing is only tested,** including that a silent plugin never holds a reply past its deadline.

**Late edits**
- A suggestion that's moved lands on the same characters that its plugin was shown, in the same order and with nothing between them. An insertion lands between the same two characters, or at the same edge of the document.
- A change makes a suggestion stale exactly when it replaces some of its text or splits it, however alike the new text looks. For an insertion, that text is the character on each side. Typing a deleted character again doesn't bring it back.
- Every change that fits an open document is applied, and sets its version. One that's refused closes the document.

**Regions**
- A request is accepted exactly when its document is open, its range and regions fit, fewer than 128 are waiting, memory isn't short, and its copy of the text could be made.
- A request's regions are refused exactly when they overlap or run past the end. The rest of the document is in its own language.
- A request is queued once for each plugin that answers its kind and covers some of its range, and for no other. The plugin's message has the request's kind, document, text and range, and just the regions in its languages.
- A suggestion passes the test of its plugin's regions exactly when each character that it replaces is in one of them. An insertion has to be in one, or on its border.

**A selection**
- With `only_range`, every plugin's edits are held to the request's own range. Without it none are, and hints never are.
- An edit passes the test of the range exactly when it starts at or after its start and ends at or before its end, in the text that was sent.
- Whatever has been typed since, each edit in such a reply, grouped or not, is on text that was selected or at its border. All that's left of the text before the selection is before the edit, and all that's left of the text after it is after.
- An edit only ever loses its place to one that's in the reply, and so to one that's within the range.

**A reply**
- It combines the answers that were recorded for that request, on that request's document, and it names the version that the document then has. The error `full`, with the request's document and id, takes its place only if making it failed. When that happens is only tested.
- Its edits never overlap, and no two insert at one place. Grouped or not, each was proposed by the plugin that it names, passes the tests of its regions and of any range, and is on text that's intact.
- Each lone edit or hint whose text is intact, and that passes the tests that apply to it, is in the reply or set aside, under its plugin's name, as many times as it was proposed. No other is.
- A lone edit is set aside only if it collides with one that's in the reply, from the plugin that `collides_with` names. That's a plugin of higher priority, or of equal priority and an earlier name. Or it's the same plugin, whose other edit is in a group, or starts first, or starts at the same place and is no longer.
- `plugins` has one report for each plugin that was asked, by priority and then by name, with its recorded status and exact counts.
- An answer is recorded under the name of the connection that it came on. It changes no other plugin's answer, and no earlier one of its own. It's ignored while its request is still in that plugin's queue.
- An answer that's refused is recorded as `refused`, with no edits, hints or groups. Counting them, to decide that, is only tested.
- The ids that one run gives its requests only go up.
- An answer of up to about 64 KiB skips the relay's own check for free memory. It can still be lost when memory runs out.

**Groups**
- `groups` has one report for each group that was sent, in order of turns, with its source and label. It's left out exactly when there's none.
- A group is `outside`, `invalid` or `stale` exactly when that's the first of the three to apply.
- `edits` has every edit of a group that's `included`, marked with that group's position, and no edit of any other group.
- A group is set aside only if one of its edits collides with one that's in the reply, from an earlier group or a plugin of higher rank. `collides_with` names the source of the first such edit in the document.
- A group that's set aside has just its own edits, moved, marked and in order. No other has `edits` or `collides_with`.

**Deadlines and responses**
- The relay sets each wait to end at that editor's next deadline, and never overlooks a request whose deadline has come.
- A response that's due is sent before that editor's next line is read. An early reply is made only when no whole line from that editor is waiting to be read.
- Each request that's accepted is owed exactly one response, with its id. Opening, changing or closing a document neither adds nor loses one.
- A request is ready for an early reply exactly when each plugin that was asked has answered, been refused or left. When one leaves, no request waits for it any longer, and each still waits for the others.
- A plugin is told the time that was left when its message was made, and what the clock will say once that has passed, each rounded down to a millisecond. Reading the clocks is only tested.
- A document tracks changes for just the requests that are waiting on it, and making or ending one request doesn't disturb what's tracked for another.
- Clearing away a request that's over takes it out of every plugin's queue.

**Tokens**
- With TOKENS, a connection is served only after its token has been accepted for its name, and the editors' token never admits a plugin.

## What's checked as it runs
The sizes and ranges in a message are checked as it's read. So are the rules that a document's waiting requests have different tickets, and that ids stay below 2^53, which only a bug could break. That, like any other panic, would end the one connection: the relay isn't proved free of panics.

## What's only tested
- That a reply really goes out at its deadline, beside plugins that are silent, stop halfway through a line or stop reading, during a burst of changes, and while others send or are sent very large messages. On real sockets, each has to be within 100 ms, plus any time for which the machine stalled the test.
- That setting the clock doesn't move a deadline, and that a slow plugin which skips requests by `deadline_at_ms` keeps counting.
- That an early reply goes out as soon as it's ready, and no sooner, and that a queued request reaches its plugin.
- That a request which ends in any way is cleared away, that a refused one gets one error, and that a valid `open` is accepted.
- That an answer is read while its plugin is behind with its requests, even if it then hangs or crashes.
- That a plugin whose answer is refused stays connected.
- That a plugin which leaves keeps the answers that it gave, and is otherwise reported as `disconnected`.
- That a restarted relay uses other ids, and so ignores an answer to an earlier run's request.
- That a request or a reply which doesn't fit gets `full` and costs no editor its connection, and that one which plainly fits doesn't. That's at a limit of 300 MB, with replies of several shapes and sizes.
- That a plugin is disconnected once its socket has been full for 60 s. With small requests, a hung one can stay for hours.
- That a typo which is deleted again changes nothing.
- That grouped edits take about as long as lone ones. The test allows five times as long, with the reply's writing, and it usually measures one to two.
- The order of hints, and which wins of one plugin's lone edits of the very same text.
- That an editor is told nothing about another's documents, and a stranger nothing about the tokens or who has joined.
- Reading and writing messages, passing each to the proved code, reading TOKENS, comparing tokens, and the limits.

Nothing tests what becomes of an answer or a document that doesn't fit in memory.

src/scenes/ runs the whole relay on a simulated network. test/run.py runs the built one, against a model with random typing, groups and selections, at the largest sizes, with little memory, and against the clock.

## The source
| In src/ | |
|-|-|
| span, drift, document | A document's text, and where it has gone since each request |
| coverage, merge, group, reply | Who covers what, collisions, each group's status, and the combined reply |
| switchboard | What the connections share: plugins, questions and answers |
| desk | One editor's documents and deadlines |
| name, protocol, wire, talk, editor, plugin, main | Messages and connections |
| work | Keeps long work off the core that serves them |
| memory | Keeps a request or a reply that doesn't fit from ending its connection |
