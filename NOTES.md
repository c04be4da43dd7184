# Notes

## Open questions about the spec
None.

## Rules that must always hold
1. The edits in a reply never overlap, grouped or not, so I can apply all of them.
2. A late edit is dropped if a change has replaced the text that it meant to replace, however alike the new text looks. One that's in a reply, grouped or not, lands on exactly that text. A lone edit whose text is intact isn't dropped for being late, and a grouped one only along with its group.
3. A silent plugin never holds my reply past its deadline.
4. I get exactly one response to each request, even if its reply doesn't fit in memory. Each suggestion in a reply names the plugin that made it.
5. A plugin is asked only about the parts of a document that it covers, and can't edit any other part, even in a group.
6. An edit is set aside only if it, or another in its group, collides with one that's in the reply.
7. A reply's `edits` has all of a group's edits or none, and all exactly when its status is `included`.
8. With `only_range`, applying a reply changes nothing outside what I selected.
9. An edit that's left out for being beyond the range never costs another plugin's edit its place.
10. An answer counts only for the request that its plugin was sent, even across a restart.

## Other rules that a user would notice
- Rival completions all replace the same word, so they're sent as *hints*, which the editor shows and doesn't apply. Hints move and are dropped as lone edits are, but they may overlap.
- An insertion belongs between two characters. It's dropped if either of them is gone, or if something now stands between them.
- Typing at the edge of a word doesn't change it: a late edit of `pri` still replaces just those three letters after the user has typed an `n`. A group can watch that edge, and an editor that wants more should ask again.
- A collision is won by the plugin with the higher priority, then by the one whose name sorts first. Who answered first never matters. A lone edit loses by itself, and a group as a whole. The rest of that plugin's answer still counts.
- The editor says what each part of a document is, by sending the regions that are in other languages with each request.
- A deadline ends the wait for answers, and the reply is made afterward. The largest that the limits allow is about 500 MB and takes over a second to make, so it's that late.
- 128 requests may wait on one document for a minute. Each change then costs more for each of them, and for each place that has changed since. 10,000 scattered changes take 0.2 s with one request waiting, 1.5 s with ten and 20 s with 128, and that editor's next request isn't read until they're done.
- An editor has no quota of memory. Its open documents can take 4 GB and its waiting requests 0.5 GB, which leaves other editors less room.
- A group gets the first status that applies, of `outside`, `invalid`, `stale`, `set_aside` and `included`. In a plugin's turn its groups go first, as listed, and then its lone edits. A group that isn't included blocks nothing.
- A group's own edits collide by the same rule as any others, judged in the text that was sent. So a group that's `invalid` stays so whatever the user types.
- A watched range has changed exactly when an edit of that range would have. Only the user's changes count, and not other edits in the same reply.
- Each edit of a group that's set aside has its `source` and its `group`, as it would have had in the reply.
- An empty `groups` in an answer is the same as none, so it doesn't give the reply a `groups`.
- Grouped edits take about as long to combine as the same number of lone ones, however they're divided.
- A deadline counts from when the relay reads the request. Making the reply comes after it, and takes a few milliseconds for 6,000 suggestions. That editor's other replies wait meanwhile. Other editors' usually don't, if the machine has a second core. But each line of 16 MiB that's read holds everyone up for about 7 ms, several of the largest replies can cost others 0.5 s on two cores, and 100 busy editors that leave at once up to 2 s.
- A reply that's due goes out before any more of the editor's lines are read. One that's early waits for every line that has reached the relay, but not for the rest of one that's still being sent.
- A typo that's deleted again doesn't change the text around it. But text that's deleted and then typed again has changed, even by an undo.
- Edits that only touch don't collide. Two insertions at one place do, even from one plugin, and so do two identical edits.
- An edit that changes nothing still wins collisions.
- Of one plugin's lone edits that collide, the one that starts first wins, then the shorter, then the one listed first.
- A plugin may suggest something outside the request's range, such as an import, if it's within the regions that the plugin covers. With `only_range`, only its hints and watched ranges may lie there.
- With `only_range`, an edit has to start at or after the range's start and end at or before its end, in the text that was sent. A lone one that doesn't is left out whole, and counts once in `outside`, even if it also strays from its regions or its text has changed.
- A cursor on the border of two regions concerns the plugins of both, and either may insert there.
- An empty region that's strictly inside a request's range gets its plugin asked.
- Hints come in order of their plugins' priority, and then as each plugin listed them.
- A request that's over before the relay starts to send it is never sent. But thousands of short ones can wait in a plugin's socket, and it still reads those once they're over. Its timely answers count however far behind it is, and even if it then leaves. When its connection is ending, it has 1 s to read the rest of a request, or it isn't told why.
- Only a plugin's first answer to a request counts. One that comes before the plugin was sent the request, or after the reply, is ignored, and plugins aren't told when a request is over.
- A change that's refused closes its document, since the editor's text would no longer match the relay's. The editor has to open it again.
- When a document is closed or opened again, each request that's waiting on it gets the error `closed`.
- The relay won't start if TOKENS is set but empty.
- With TOKENS, no plugin may be called `editor`, since that's the editors' token, and a plugin sees every editor's documents.
- The relay doesn't check that request ids or versions are unique. It only passes them back.
- Requests that no plugin is asked about count toward an editor's 128.
- A plugin that rejoins at once can briefly get `name_taken`.
- `null` in place of a list is `bad_message`.
- A message with an unknown field, a backward range, a group with no edits or no label, or a list, a name or a label that's over its limit is `bad_message`, and ends the connection. The exception is an answer whose only fault is too many edits, hints or watched ranges. That's `refused`, or ignored if any answer would have been.
- A new request gets `full` once waiting requests and answers take about 70% of memory, or if its copy of a large document would take the relay past 75%. A reply gets it if making it would take the relay past 87%.
- Large replies that might not fit in memory together are made one after another, so the later ones can be late.
- When an editor's connection ends, even by closing just its sending side or by a shutdown, its documents and waiting requests go with it.
- A peer may be silent for as long as it likes between messages. It's disconnected after 60 s of silence before its first message or within a line.
- A peer is also disconnected, with no error, once its socket is full and has taken nothing more for 60 s. That isn't the same as 60 s of not reading. A hung plugin stays, and keeps its name, until enough requests have filled its socket, which can take hours for a small document. And a full socket takes more only in large steps, so a plugin that's far behind and reads less than about 2 KB a second can be cut off.
