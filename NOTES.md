# Notes

## Open questions about the spec
None.

## Rules that must always hold
1. The edits in a reply never overlap, grouped or not, so I can apply all of them.
2. A late edit is dropped if a change has replaced the text that it meant to replace, however alike the new text looks. One that's in a reply, grouped or not, lands on exactly that text. A lone edit whose text is intact isn't dropped for being late, and a grouped one only along with its group.
3. A silent plugin never holds my reply past its deadline. Other work can make it late, as Timing below says.
4. I get exactly one response to each request, even if its reply doesn't fit in memory. Each suggestion in a reply names the plugin that made it. The exception is that my connection may end first, which the relay can cause when memory is nearly full (README.md, Limits).
5. A plugin is asked only about the parts of a document that it covers, and can't edit any other part, even in a group. It still sees the whole text (README.md, Try it).
6. An edit is set aside only if it, or another in its group, collides with one that's in the reply. So one that's left out, as for being beyond the range, never costs another its place.
7. A reply's `edits` has all of a group's edits or none, and all exactly when its status is `included`.
8. With `only_range`, applying a reply changes nothing outside what I selected.
9. An answer counts only for the request that its plugin was sent. Across a restart, there is a very small chance that it fails (README.md, Answering in time).

## Other rules that a user would notice

### Late suggestions
- An insertion belongs between two characters. It's dropped if either of them is gone, or if something now stands between them.
- Typing at the edge of a word doesn't change it, so a late edit of `pri` still replaces just those three letters after the user has typed an `n`.
- A typo that's deleted again doesn't change the text around it, and nor does replacing an empty range with nothing. But text that's deleted and then typed again has changed, even by an undo.
- Only the user's changes make a watched range stale, and not other edits in the same reply.
- Hints move and are dropped as lone edits are, but they may overlap, so rival completions are sent as hints. They come by their plugins' rank, and then as each plugin listed them.

### Collisions and regions
- Edits that only touch don't collide. Two insertions at one place do, even from one plugin, and so do two identical edits. A group's own edits are judged in the text that was sent, so one that's `invalid` stays so whatever the user types.
- Who answered first never matters, and an edit that changes nothing still wins collisions. Of one plugin's lone edits, the one that starts first wins, then the shorter, then the one listed first. The rest of a loser's answer still counts.
- A cursor on the border of two regions concerns the plugins of both, and either may insert there. An empty region that's strictly inside a request's range gets its plugin asked.

### Requests and answers
- The relay doesn't check that request ids or versions are unique. It only passes them back.
- Requests that no plugin is asked about count toward an editor's 128.
- A change that's refused closes its document, since the editor's text would no longer match the relay's. When a document is closed or opened again, even with too much text, each request that's waiting on it gets the error `closed`.
- A request that's over before the relay starts to send it is never sent. But plugins aren't told when a request is over, and thousands of short ones can wait in a plugin's socket.
- An answer is ignored if it comes before its plugin was sent the request, or after that plugin's first answer, even if either has too much. A first answer stands if its plugin then leaves.
- A message is `bad_message` if it has an unknown field, `null` in place of a list, a backward range, a group with no edits or no label, or a list, a name or a label that's over its limit. An answer that only has too much is the exception (README.md, Limits).

### Timing
- A deadline counts from when the relay reads the request, and ends only the wait for answers. Making the reply then takes a few milliseconds for 6,000 suggestions, and over a second for the largest that the limits allow, which is about 500 MB. That editor's other replies wait meanwhile.
- Other editors' replies usually don't wait, if the machine has a second core. But each line of 16 MiB that's read holds everyone up for about 7 ms, several of the largest replies can cost others 0.5 s on two cores, and 100 busy editors that leave at once up to 2 s. Large replies that might not fit in memory together are made one after another, so the later ones can be late.
- A reply that's ready before its deadline waits for every line of its editor's that has reached the relay, but not for the rest of one that's still being sent.
- Each change costs more for each request that's waiting on its document, and for each place that has changed since. 10,000 scattered changes take 0.2 s with one request waiting, 1.5 s with ten and 20 s with 128, and that editor's next request isn't read until they're done.

### Memory
- An editor has no quota. Its open documents can take 4 GB and its waiting requests 0.5 GB, which leaves other editors less room.
- A new request gets `full` once waiting requests and answers take about 70% of memory, or if its copy of a large document would take the relay past 75%. A reply gets it if making it would take the relay past 87%.
- An answer of over about 64 KiB disconnects its plugin if it would take waiting requests and answers past 70%. A smaller one skips that check, but can still be lost when memory runs out (README.md, Limits).

### Connections
- The relay won't start if TOKENS is set but empty. With TOKENS, no plugin may be called `editor`, and a plugin still sees every editor's documents.
- A plugin that rejoins at once can briefly get `name_taken`.
- When an editor's connection ends, even by closing just its sending side or by a shutdown, its documents and waiting requests go with it.
- When a plugin's connection is ending, it has 1 s to read the rest of a request, or it isn't told why.
- A peer may be silent for as long as it likes between messages. It's disconnected after 60 s of silence before its first message or within a line.
- Any peer is disconnected, with no error, once its socket is full and has taken nothing more for 60 s. A hung plugin keeps its name until then. A full socket takes more only in large steps, so a plugin that's far behind and reads less than about 2 KB a second can be cut off.
