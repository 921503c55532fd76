# Notes

## Open questions about the spec
- Is it a disagreement when both librarians put the pieces in a different new order? It's taken as one: the later librarian sees where the two orders part, and chooses. One librarian's sort merges quietly.
- Should the undisputed part of a save go in while a disagreement is open? It doesn't. A save goes in whole, or waits in the draft.
- If both librarians change `copies: 40` to `copies: 39`, is that one lost copy or two? Fields are only text, so it counts as agreement.

## Rules that must always hold
1. My save never undoes what another librarian saved, and never drops a change of mine.
2. Changes to different fields merge without a question, even if someone sorted the file or retitled the piece.
3. When we really disagree, including when I edit a piece that someone deleted, I see both versions, and nothing is saved until I choose.
4. What I saved in my editor is either in the shared file or offered back to me, whatever crashed.
5. The shared file is always whole, old or new, and keeps its permissions.
6. An editor that I leave open, or a question that I leave unanswered, never blocks anyone.
