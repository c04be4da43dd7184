# Reviews

## 2027-01-09, at 29d76b2
I ran the built relay on real sockets, and found three bugs. All three need memory to be short. `STET_MEMORY` sets the limit, which is otherwise the container's or the machine's.

### Bugs, worst first
**1. One editor's load loses another's small answer, and disconnects its plugin.**
- Input: start with `STET_MEMORY=300M`. Editor A opens `teh` and asks plugin `spell`, with a deadline of 40 s. Editor B opens `abc` and makes 128 requests of another kind, with deadlines of 60 s. They go to one silent plugin and 30 others. Each of the 30 answers each request with one hint of 60,000 `x`s. Then `spell` answers A with the one edit 0..3 `the`.
- Right: A's reply has the edit. README.md called it proved that an answer of up to 64 KiB is never refused for lack of memory, and NOTES.md refuses only larger ones.
- Seen: A's reply has no edits, and `spell` is `disconnected`. Its connection is reset with no error, so every editor loses it. The log has the panic `the shared state can't grow, because the process is near its memory limit`. It happened on every try, and also at `1G` with four editors like B.

**2. An editor whose reply doesn't fit in memory is cut off with no response.**
- Input: start with `STET_MEMORY=300M`. Editor A opens `teh` and asks `spell`. Editor B opens 1,048,576 `😀`s and makes 128 requests of a silent plugin, until it's told `full`. Then `spell` answers A with one edit of 6,000,000 `x`s.
- Right: one response to A's request, by rule 4 of NOTES.md. That could be the reply, a reply without that answer, or the error `full`. NOTES.md cuts off only an editor whose open documents don't fit, and A's has three characters.
- Seen: A's connection is reset with no reply and no error, which loses all its documents and requests. B and `spell` stay connected. An edit of 4,000,000 does the same if B has just opened 50 documents of 1,048,576 `a`s. With no B at all, so does one hint of 15,000,000 from each of 5 plugins, or from 16 at `1G`, or 32 at `2G`.

**3. A large answer that doesn't fit isn't told `full`.**
- Input: as in 2, with an edit of 8,000,000 `x`s.
- Right: `spell` gets the error `full` and is disconnected, as NOTES.md says.
- Seen: its connection is reset with no error. A's reply rightly calls it `disconnected`. I never saw a plugin get `full`, at sizes from 100 KB to 15 MB.

### For the owner to decide
These follow the written rules, or break none, but could hurt a user.
- **Asking twice can apply an edit twice.** Two requests wait on `if a:\nfoo()\n`, and a formatter answers each by replacing 6..11 with `    foo()`. The editor applies the first reply and sends that very edit as a change, as README.md tells it to. The second reply still has the edit, with `stale` 0, so the line is indented by eight. Likewise `wit` → `with` gives `withh`, and an added import comes twice, grouped or not. It's the rule that a change counts only where it differs, together with the rule on a word's edge, by which a late `pri` → `print` gives `printn`. Should a change that replaces all of an edit's range make it stale?
- **A resent line can change what wasn't selected.** Select 0..4 of `the the cat` with `only_range`, delete it, and resend the line as `the cat`. A late deletion of 0..4 lands on the other `the`, and leaves `cat`. README.md warns of this, but rule 8 of NOTES.md has no exception for it.
- **After a restart, an old answer can land on another document.** The ids that plugins see start again. A plugin was asked about `teh cat`, reconnected after a restart, and then sent its answer, 0..3 `the`. That went into the reply to a new request about `rm -i x`, with no warning. Nothing tells a plugin's author to drop unfinished work on reconnecting.
- **A group beyond the range adds nothing to `outside`.** The ticket says that each such edit counts once. This is the open question in NOTES.md.
- **Requests that nobody is asked about count toward the 128.** Of 200 in one write, of a kind that no plugin answers, 72 got `too_many_requests`.
- **Changes are slow with many requests waiting.** 10,000 scattered ones took 18 s with 128 waiting, as NOTES.md says.

### What held
- 25,000 random replies matched a model of my own, with regions, hints, groups, selections, repeated characters, extreme priorities, repeated answers and several requests waiting at once. Memory stayed flat.
- Odd text (NUL, a BOM, CRLF, combining marks, emoji), broken JSON, repeated and unknown fields, deep nesting, and huge positions and ids.
- Wrong and borrowed tokens, a right one after 200 wrong ones, an HTTP request, and a shutdown during a request.
- A deadline of 60 s, lines that took 70 s to arrive, long silences, slow plugins, a plugin that crashes just after a large answer, and 400,000 changes sent while a large reply was unread.
- Another editor's deadlines beside very large replies and requests. The worst was 107 ms late, once, beside 30 plugins being sent 10,000 regions each. Most were under 30 ms late.
