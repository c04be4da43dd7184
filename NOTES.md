# Notes

## Open questions about the spec
- **Are completions edits?** Rival completions all replace the same word, so only one could be in a reply whose edits never overlap. So a plugin may also send *hints*, which the editor shows and doesn't apply. They move and are dropped as edits are, but they may overlap.
- **What does an insertion "mean to replace"?** Here it belongs between two characters. It's dropped if either of them is gone, or if something now stands between them.
- **Does typing at the edge of a word change it?** Here it doesn't: a late edit of `pri` still replaces just those three letters after the user has typed an `n`. An editor that wants more should ask again.
- **Who wins a collision?** The plugin with the higher priority, then the one whose name sorts first. Who answered first never matters. Only the edit that collides is set aside, and not the rest of that plugin's answer.
- **Who says what a part of a document is?** The editor, which sends the regions that are in other languages with each request.

## Rules that must always hold
1. The edits in a reply never overlap, so I can apply all of them.
2. A late edit is dropped if the text that it meant to replace has changed. Otherwise it lands on exactly that text.
3. A silent plugin never holds my reply past its deadline.
4. I get exactly one response to each request, and each suggestion in it names the plugin that made it.
5. A plugin is asked only about the parts of a document that it covers, and can't edit any other part.
6. An edit is set aside only if it collides with one that's in the reply.
