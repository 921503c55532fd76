# Notes

## Rules that must always hold
"Limits" means that section of README.md.

1. My save never undoes what another librarian saved, and never drops a change of mine. See Limits for a change that was made and then reversed.
2. Changes to different fields merge without a question, even if someone sorted the file or retitled the piece. See Limits for a new piece in a window that stays open.
3. When we really disagree, including when I edit a piece that someone deleted, I see both versions, and nothing is saved until I choose. See Limits for the question about the order.
4. Whatever I saved in my editor, an undo included, is either in the shared file or offered back to me, whatever crashed. What I saved beside my draft is never deleted. See Limits for an undo after a killed save.
5. The shared file is always whole, old or new, and keeps its permissions. See Limits for the setgid bit, and for a mode that can't be set.
6. An editor that I leave open, or a question that I leave unanswered, never blocks anyone.
7. My draft never goes into a file other than the one that it began from, unless I was shown both paths and chose that.
8. `--lend` never hands out a copy that isn't on the shelf, however many run at once, and each lending or return that succeeds counts exactly once.
9. Loans to different borrowers merge without a question, unless one may be a loan that we both took away. No merge loses a loan, doubles one or brings back a returned one unasked, even if its name was corrected or it was moved. See Limits for what a merge can't see.
10. Copies are only lent or returned for the piece that I picked, or the only one that fits. If I pick none, nothing is written.
11. I'm asked before saving into a file that has lost most of its pieces.

## Other rules
- The file is UTF-8, and is written back in a standard form: field names in lower case but never respelled, with an accent as one character where it can be, no extra spaces, a repeated field's lines together, the id last, and Unix line endings.
- The file has no comments. A line that begins with `#|` is the program's advice and is dropped, and any other line that isn't a field is sent back with its number. A bare link or time isn't a field in the shared file either, and its digits may be of any script.
- Two different new orders are a question: the later librarian sees where they part, and chooses. One librarian's sort merges quietly.
- A save goes in whole, or waits whole in the draft.
- The same change on both sides is agreement, even from `copies: 40` to `copies: 39`. So if I type the very line that someone's `--lend` wrote meanwhile, it's one loan. If the two lines differ at all, it's a disagreement.
- A repeated field other than `borrowed` merges as one value, and so do a piece's uncounted `borrowed` lines, in their order. So two librarians who each add such a line to one piece are asked, and can keep both lines.
- Moving loans about, even one borrower's lines, never disagrees with a change to them or with deleting the piece. One librarian's new order of loans is kept, and of two, the later save's. If both changed a piece's loans, a line that one of them put in the middle may go last.
- Deleting a piece takes away its loans. A borrower's loan counts as increased if it has a higher total or more lines. An uncounted line that we both took away is in doubt on another piece if it has the same text there.
- If both add a piece with the same title, the file gets two pieces. Removing a piece's id deletes that piece and adds a new one.
- A draft never gets the id lines of the pieces that were added in it. If it's edited after a save, as in a window that stayed open, such a piece is recognized by having the same title, or else the same other fields, if only one piece does. If both change at once, it counts as another piece. Having no other fields counts as having the same ones.
- If a new piece's title is on one piece in my draft and its other fields are on another, it's listed as deleted and they as added, with new ids. So if I had typed a loan in it, I confirm that deletion. If someone else had deleted it, each of the two is a disagreement. If they delete it after my save, both stay.
- A new piece stays behind the one that it was put after, or at the end if it was added there. Moving a piece that the other librarian deleted isn't a new order.
- A draft that deletes more than half of the pieces, and more than one, has to be confirmed. One question covers that and any deleted pieces with loans. Those are the loans that the draft began with, and uncounted lines need no confirming.
- The question about pieces that are missing from the shared file comes before the one about the order, and is asked again if another piece goes before I answer. Pieces that I deleted too count in the whole, so if I delete 1 of 4 and the file lacks it and 2 more, I'm not asked. A draft with no changes isn't a save, so it asks nothing.
- If the editor exits with an error, the librarian is asked before anything is saved.
- If input ends at a question, the draft is kept for later. Discarding one takes the whole word "discard", and is refused if an open window has saved it since it was listed.
- A save waits up to 30 seconds for the lock. If that fails, or the shared file is missing, damaged or can't be written, the draft is kept and the save can be tried again.
- A finished edit that was made straight in the shared file is merged like any other save. If it broke the format, it has to be mended there.
- If a piece in the shared file has no id, the file is rewritten with one whenever a draft is begun, even if nothing is then saved. If it can't be, the editor isn't opened.
- The file keeps its mode, group and ACL. Its owner becomes whoever saved it last, unless that was root. A save that couldn't keep them, as by someone outside the file's group, is refused.
- A save goes to the file that the draft began from, wherever a link leads by then. If a link has taken the place of that file or of its folder, the save is refused and the draft is kept.
- A draft belongs to the file's full path. One for another path that has a file, even a new one that took a renamed file's place, or whose path can't be looked at, is only mentioned. One that's open in another terminal isn't offered.
- If a draft's path leads to no file, it's offered for whichever readable repertoire is opened, even one that has its changes already. If the path now leads to a file through a link, it's offered in the same way, but only for that file.
- The offer of a readable draft, and the list after a save, give the first ten changes and every other that changes a borrower's count. They count the rest.
- The offer of a draft that can't be read gives its first error, the pieces that are still disputed, and every change in the pieces that can be read. A piece whose id or title is in an unreadable paragraph isn't listed as deleted. If such a paragraph could be any piece, the missing ones are listed as "can't find".
- A draft with no saved changes is still offered if an interrupted editor left a swap or rescue file beside it. After a save, only a file that was written since counts. If the editor had moved the draft itself to `repertoire.txt~`, it's put back. If it was moved aside to an unknown name, the editor's files are only named, on each run, and it can't be saved or discarded until the librarian puts one back.
- A file that I saved beside any draft is named whichever repertoire I open to edit, but not by the loan commands. A folder there is named and kept as a whole. Such a file doesn't keep the draft itself from being removed.
- `XDG_STATE_HOME` is ignored unless it's a full path, and `HOME` then has to be one.
- While a draft of disagreements is unsettled, through any number of rounds, a later save in the window that it came from waits, and is only mentioned. Once the disagreements are saved or discarded, it's offered in that run or the next, if it would then change the file. It brings only what changed in that window since the disagreement.
- A save that failed or was interrupted counts as made if the shared file is then found to have all of its changes, or if it led to a draft of disagreements. A later undo is then a change like any other. But if the file has its changes and saving it again would be a question, it stays on offer, and only counts as made once I take back one of those changes.
- A finished draft is removed after 30 days, unless its disagreements are still unsettled. An unfinished one stays until it's saved or discarded.
- In the file, a loan's count and a piece's `copies` are plain digits, with no sign. `copy` or `copies` is in lower case, after a space. `copies: 0` is a limit, and a number of 2^63 or more is none.
- An id is matched exactly. A new borrower's name is written as it was typed, without the spaces around it. A blank `composer` line isn't a composer.
- Line and paragraph separators, marks that change the direction of text and bytes that aren't UTF-8 count as control characters in a name.
- Refusals, and a save's warnings, go to standard error. An option that takes a value is refused if it's given twice.
- A return is never refused because the piece is over its limit.
- A return that would leave a borrower more than 9999, as several lines can, is refused. They can return more, or all.
- A number picks the piece that was listed with it, even if the file is sorted or that piece is retitled before I answer. Its copies and loans are counted as they are after I answer. If it's gone by then, the command is refused.
- A piece with no id line is known by its contents, and identical ones by their order. So a pick is refused if such a piece was changed straight in the file meanwhile, or if a look-alike with no id line may have taken over the picked piece's id.
- If a title only comes to fit several pieces while the command waits for the lock, it's refused with the list, even on a terminal.
- The question lists every piece that fits, however many. Its answer is plain digits, with no sign. An uncounted `borrowed` line doesn't make a piece fit a return.
