# Notes

## Open questions about the spec
- What if a save is killed just after it replaced the file, and someone changes one of the same values before that librarian's next run? The program can't then tell that the save got through, and takes it that it didn't. An undo in the open window is missed, though rule 4 has no exception. Telling for sure would take a record of saves in the shared folder.
- If a file is renamed and another file, or a link to one, takes its old path, should its draft be offered under the new name? It's only mentioned there until the old path is cleared, since something is at that path.
- Should the offer of a readable draft list every change? It lists ten and counts the rest, while that of an unreadable one lists them all.

## Rules that must always hold
1. My save never undoes what another librarian saved, and never drops a change of mine.
2. Changes to different fields merge without a question, even if someone sorted the file or retitled the piece.
3. When we really disagree, including when I edit a piece that someone deleted, I see both versions, and nothing is saved until I choose.
4. Whatever I saved in my editor, an undo included, is either in the shared file or offered back to me, whatever crashed.
5. The shared file is always whole, old or new, and keeps its permissions.
6. An editor that I leave open, or a question that I leave unanswered, never blocks anyone.
7. My draft never goes into a file other than the one that it began from, unless I was shown both paths and chose that.

## Other rules
- The file is UTF-8, and is written back in a standard form: field names in lower case, no extra spaces, a repeated field's lines together, the id last, and Unix line endings.
- The file has no comments. A line that begins with `#|` is the program's advice and is dropped, and any other line that isn't a field is sent back with its number.
- Two different new orders are a question: the later librarian sees where they part, and chooses. One librarian's sort merges quietly.
- A save goes in whole, or waits whole in the draft.
- The same change on both sides is agreement, even from `copies: 40` to `copies: 39`.
- A repeated field merges as one value. So two librarians who each add a `borrowed` line to one piece are asked, and can keep both lines.
- If both add a piece with the same title, the file gets two pieces. Removing a piece's id deletes that piece and adds a new one.
- A draft never gets the id lines of the pieces that were added in it. If it's edited after a save, as in a window that stayed open, such a piece is recognized by having the same title, or else the same other fields, if only one piece does. If both change at once, it counts as another piece.
- A new piece stays behind the one that it was put after, or at the end if it was added there. Moving a piece that the other librarian deleted isn't a new order.
- A draft that deletes more than half of the pieces, and more than one, has to be confirmed.
- If the editor exits with an error, the librarian is asked before anything is saved.
- If input ends at a question, the draft is kept for later. Discarding one takes the whole word "discard", and is refused if an open window has saved it since it was listed.
- A save waits up to 30 seconds for the lock. If that fails, or the shared file is missing, damaged or can't be written, the draft is kept and the save can be tried again.
- A finished edit that was made straight in the shared file is merged like any other save. If it broke the format, it has to be mended there.
- If a piece in the shared file has no id, the file is rewritten with one whenever a draft is begun, even if nothing is then saved. If it can't be, the editor isn't opened.
- The file keeps its mode, group and ACL. Its owner becomes whoever saved it last, unless that was root. A save that couldn't keep them, as by someone outside the file's group, is refused.
- A save goes to the file that the draft began from, wherever a link leads by then. If a link has taken the place of that file or of its folder, the save is refused and the draft is kept.
- A draft belongs to the file's full path. One for another file that still exists, or whose path can't be looked at, is only mentioned. One that's open in another terminal isn't offered.
- If a draft's path leads to no file, it's offered for whichever readable repertoire is opened, even one that has its changes already. If the path now leads to a file through a link, it's offered in the same way, but only for that file.
- The offer of a draft that can't be read gives its first error, the pieces that are still disputed, and every change in the pieces that can be read. A piece whose id or title is in an unreadable paragraph isn't listed as deleted. If such a paragraph could be any piece, the missing ones are listed as "can't find".
- A draft with no saved changes is still offered if an interrupted editor left a swap or rescue file beside it. After a save, only a file that was written since counts. If the editor had moved the draft itself to `repertoire.txt~`, it's put back. If it was moved aside to an unknown name, the editor's files are only named, on each run, and it can't be saved or discarded until the librarian puts one back.
- `XDG_STATE_HOME` is ignored unless it's a full path, and `HOME` then has to be one.
- While a draft of disagreements is unsettled, through any number of rounds, a later save in the window that it came from waits, and is only mentioned. Once the disagreements are saved or discarded, it's offered in that run or the next, if it would then change the file. It brings only what changed in that window since the disagreement.
- A save that failed or was interrupted counts as made if the shared file is then found to have all of its changes, or if it led to a draft of disagreements. A later undo is then a change like any other.
- A finished draft is removed after 30 days, unless its disagreements are still unsettled. An unfinished one stays until it's saved or discarded.
