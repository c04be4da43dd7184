# Reviews

## 2027-01-09, at 29d76b2
I ran the built relay on real sockets, and found three bugs. All three need memory to be short. `STET_MEMORY` sets the limit, which is otherwise the container's or the machine's.

### Bugs, worst first
**1. One editor's load loses another's small answer, and disconnects its plugin.**
- Input: start with `STET_MEMORY=300M`. Editor A opens `teh` and asks plugin `spell`, with a deadline of 40 s. Editor B opens `abc` and makes 128 requests of another kind, with deadlines of 60 s. They go to one silent plugin and 30 others. Each of the 30 answers each request with one hint of 60,000 `x`s. Then `spell` answers A with the one edit 0..3 `the`.
- Right: A's reply has the edit. README.md called it proved that an answer of up to 64 KiB is never refused for lack of memory, and NOTES.md refuses only larger ones.
- Seen: A's reply has no edits, and `spell` is `disconnected`. Its connection is reset with no error, so every editor loses it. The log has the panic `the shared state can't grow, because the process is near its memory limit`. It happened on every try, and also at `1G` with four editors like B.

**2. An editor whose reply doesn't fit in memory is cut off with no response.**
- Input: start with `STET_MEMORY=300M`. Editor A opens `teh` and asks `spell`. Editor B opens 1,048,576 `😀`s and makes 128 requests of a silent plugin, until it's told `full`. Then `spell` answers A with one edit of 6,000,000 `x`s.
- Right: one response to A's request, by rule 4 of NOTES.md. That could be the reply, a reply without that answer, or the error `full`. NOTES.md cuts off only an editor whose open documents don't fit, and A's has three characters.
- Seen: A's connection is reset with no reply and no error, which loses all its documents and requests. B and `spell` stay connected. An edit of 4,000,000 does the same if B has just opened 50 documents of 1,048,576 `a`s. With no B at all, so does one hint of 15,000,000 from each of 5 plugins, or from 16 at `1G`, or 32 at `2G`.

**3. A large answer that doesn't fit isn't told `full`.**
- Input: as in 2, with an edit of 8,000,000 `x`s.
- Right: `spell` gets the error `full` and is disconnected, as NOTES.md says.
- Seen: its connection is reset with no error. A's reply rightly calls it `disconnected`. I never saw a plugin get `full`, at sizes from 100 KB to 15 MB.

### For the owner to decide
These follow the written rules, or break none, but could hurt a user.
- **Asking twice can apply an edit twice.** Two requests wait on `if a:\nfoo()\n`, and a formatter answers each by replacing 6..11 with `    foo()`. The editor applies the first reply and sends that very edit as a change, as README.md tells it to. The second reply still has the edit, with `stale` 0, so the line is indented by eight. Likewise `wit` → `with` gives `withh`, and an added import comes twice, grouped or not. It's the rule that a change counts only where it differs, together with the rule on a word's edge, by which a late `pri` → `print` gives `printn`. Should a change that replaces all of an edit's range make it stale?
- **A resent line can change what wasn't selected.** Select 0..4 of `the the cat` with `only_range`, delete it, and resend the line as `the cat`. A late deletion of 0..4 lands on the other `the`, and leaves `cat`. README.md warns of this, but rule 8 of NOTES.md has no exception for it.
- **After a restart, an old answer can land on another document.** The ids that plugins see start again. A plugin was asked about `teh cat`, reconnected after a restart, and then sent its answer, 0..3 `the`. That went into the reply to a new request about `rm -i x`, with no warning. Nothing tells a plugin's author to drop unfinished work on reconnecting.
- **A group beyond the range adds nothing to `outside`.** The ticket says that each such edit counts once. This is the open question in NOTES.md.
- **Requests that nobody is asked about count toward the 128.** Of 200 in one write, of a kind that no plugin answers, 72 got `too_many_requests`.
- **Changes are slow with many requests waiting.** 10,000 scattered ones took 18 s with 128 waiting, as NOTES.md says.

### What held
- 25,000 random replies matched a model of my own, with regions, hints, groups, selections, repeated characters, extreme priorities, repeated answers and several requests waiting at once. Memory stayed flat.
- Odd text (NUL, a BOM, CRLF, combining marks, emoji), broken JSON, repeated and unknown fields, deep nesting, and huge positions and ids.
- Wrong and borrowed tokens, a right one after 200 wrong ones, an HTTP request, and a shutdown during a request.
- A deadline of 60 s, lines that took 70 s to arrive, long silences, slow plugins, a plugin that crashes just after a large answer, and 400,000 changes sent while a large reply was unread.
- Another editor's deadlines beside very large replies and requests. The worst was 107 ms late, once, beside 30 plugins being sent 10,000 regions each. Most were under 30 ms late.

## 2027-01-09, at e7b58c4
I ran the built relay on real sockets, and looked where the review above didn't: mainly at plugins that are slow or hung for minutes. I found two small bugs, both in NOTES.md's rule that a peer is disconnected after 60 s of not reading. Neither needs memory to be short. The code hasn't changed, so the three bugs above still stand.

### Bugs, worst first
**1. A slow plugin is disconnected though it never stops reading.**
- Input: an editor opens 1,000 `a`s, and asks ten times a second with a deadline of 4 s. A plugin reads one request through a buffer, as in README.md's Python, works for 2 s, answers it, and reads the next.
- Right: the plugin stays connected, since it reads a request and answers every 2 s. NOTES.md disconnects only one that doesn't read for 60 s.
- Seen: after 119 s it's reported as `disconnected`, and its connection is reset with no error. Later replies have `"plugins":[]`, and every editor has lost it. It happened in four runs of four. With 2,000 characters, two requests a second, 5 s of work and a deadline of 10 s, it took 216 s. Plugins that read 2 KB a second or more lasted the five minutes that I tried.

**2. A hung plugin isn't disconnected after 60 s if the document is small.**
- Input: plugin `hung` joins and never reads again. An editor opens `aaa`, and asks once a second with the default deadline.
- Right: by the same rule, it's disconnected after 60 s. Replies then stop waiting for it, and its name is free.
- Seen: after 300 s and 300 unread requests it's still connected. Every reply waits out its whole deadline, and a fresh copy of the plugin gets `name_taken`. With 5,000 characters it was disconnected after 141 s, and with 1,048,576 after 61 s.

### For the owner to decide
These follow the written rules, or break none, but could hurt a user.
- **A plugin that's a little slower than the typing stops counting at all.** One took 150 ms for each request on `teh cat`, and was asked every 100 ms for 30 s with the default deadline. Only the first 17 of 300 replies had its edit, and it needed 15 s more to catch up. It read 280 requests that were already over, each with a `deadline_ms` of 999 or more, so it couldn't tell which to skip. They were sent in time, and waited in its socket. But NOTES.md's "a plugin that has fallen behind isn't sent a request that's over" reads as a promise that this can't happen.
- **`only_range` can keep half of a move, and lose a line.** Select 11..21 of `import sys\nimport os\n`. A whole-file formatter sends two lone edits, which delete 11..21 and insert `import os\n` at 0. Applying the reply leaves `import sys\n`, and the only sign is an `outside` of 1, which is usual. A group would be safe, but the ticket says that no plugin has to change, and README.md's section on the option doesn't warn of it.
- **`only_range` can indent the next line.** Select 4..8 of `a=1\nb=2\nc=3\n`, and have a formatter insert two spaces at 0, 4 and 8. Both `b=2` and the unselected `c=3` are indented. The ticket's case 3 asks for that, though its aim is to leave other lines alone.
- **With resent lines, a late edit can land on a word that was just typed.** In `f(x)`, type `xs, ` before the `x`, and resend the line at each key. A late rename of 2..3 to `count` gives `f(counts, x)`, with `stale` 0, even with `only_range`. Likewise `teh` resent as `to teh` loses its fix as stale. NOTES.md and the advice to editors mention only deleting one of two twins.
- **One long file disconnects a formatter for everyone.** Select one line of 10,001 lines of `a=1`, with `only_range`. The formatter's 10,001 edits are over the limit, so it gets `bad_message`, and another editor's waiting request loses it too. So does `"edits":null`, which is how Go writes a nil list, or half of a surrogate pair in a hint. Should just that answer be refused?
- **An edit that changes nothing still wins collisions.** A formatter of priority 1 that replaces `teh cat` with `teh cat` sets aside a spelling fix.
- **One waiting request is enough to slow a large replace-all.** 100,000 scattered changes to the largest document took 3 s with none waiting, and 21 s with one. 50,000 took 1.4 s and 6 s.
- **Many editors leaving at once make another's reply late.** Each had 127 requests waiting on 31 plugins that don't read. With 10 editors a bystander was 7 ms late, with 30 about 0.2 s, and with 100 up to 2 s.

### What held
- Deadlines for an editor with 1,200 hints or 100,000 characters, beside up to eight large replies: at most 23 ms late on four cores (69 ms for a tiny reply), and 0.5 s on two cores beside four replies of about 450 MB. Old and new editors were at most 3 ms late beside six long bursts of changes.
- Recovery after memory had been short, by documents or by answers. The relay stayed up, freed the memory and every plugin's name, and stopped waiting for plugins that had left.
- 750 answers, each sent just before its plugin crashed with requests unread. All counted. A plugin that rejoins at once can get `name_taken`, for up to 10 ms after a crash, or 1 s after closing only its sending side.
- Misspelled, repeated, null and wrongly typed fields in a plugin's first message, an answer and `only_range`, an object of 1,200,000 names, and eight odd forms of TOKENS. None let in a stranger or was ignored.
