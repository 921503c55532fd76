# Notes

## Rules that must always hold
"Limits" means that section of README.md.

1. My save never undoes what another librarian saved, and never drops a change of mine. See Limits for a change that was made and then reversed.
2. Changes to different fields merge without a question, even if someone sorted the file or retitled the piece. See Limits for a new piece in a window that stays open.
3. When we really disagree, including when I edit a piece that someone deleted, I see both versions, and nothing is saved until I choose. See Limits for the question about the order.
4. Whatever I saved in my editor, an undo included, is either in the shared file or offered back to me, whatever crashed. What I saved beside my draft is never deleted. See Limits for an undo after a killed save, and for the names that pass for an editor's.
5. The shared file is always whole, old or new, and keeps its permissions. See Limits for the setgid bit, and for a mode that can't be set.
6. An editor that I leave open, or a question that I leave unanswered, never blocks anyone.
7. My draft never goes into a file other than the one that it began from, unless I was shown both paths and chose that.
8. `--lend` never hands out a copy that isn't on the shelf, however many run at once, and each lending or return that succeeds counts exactly once.
9. Loans to different borrowers merge without a question, unless one may be a loan that we both took away. No merge loses a loan, doubles one or brings back a returned one unasked, even if its name was corrected or it was moved. See Limits for what a merge can't see.
10. Copies are only lent or returned for the piece that I picked, or the only one that fits. If I pick none, nothing is written.
11. I'm asked before saving into a file that has lost most of its pieces.

## Other rules

### The file
- The file is UTF-8, and is written back in a standard form: field names in lower case but never respelled, with an accent as one character where it can be, no extra spaces, a repeated field's lines together, the id last, and Unix line endings.
- The file has no comments. A line that begins with `#|` is the program's advice and is dropped, and any other line that isn't a field is sent back with its number. A line isn't a field if its first colon is directly followed by `//`, or is directly between two digits of any script.
- A finished edit that was made straight in the shared file is merged like any other save. If it broke the format, it has to be mended there.
- If a piece in the shared file has no id, the file is rewritten with one whenever a draft is begun, even if nothing is then saved. If it can't be, the editor isn't opened. Removing a piece's id deletes that piece and adds a new one.
- The file's owner becomes whoever saved it last, unless that was root. A save that couldn't keep its group or ACL, as by someone outside that group, is refused.

### Saving
- A save goes in whole, or waits whole in the draft. A draft with no changes isn't a save, so it asks nothing.
- The same change on both sides is agreement, even from `copies: 40` to `copies: 39`. If two new lines for one borrower differ at all, it's a disagreement.
- A repeated field other than `borrowed` merges as one value, and so do a piece's uncounted `borrowed` lines, in their order.
- One librarian's sort merges quietly. Of two different ones, the later librarian sees where they part, and chooses, and is asked again if the file's order changes before the answer. Moving a piece that the other deleted isn't a new order. A new piece stays behind the one that it was put after, or at the end if it was added there.
- "Most" of the pieces means more than half of those that the draft began with, and more than one. Pieces that I deleted too count in the whole but not as missing, so if I delete 1 of 4 and the file lacks it and 2 more, I'm not asked.
- The question about missing pieces comes before any about the order or a disagreement, and is asked again if another piece goes before I answer. If I choose to save, they're taken for someone's deletions.
- One question covers deleting most of the pieces and any with loans, and names those borrowers. Those are the loans that the draft began with, and uncounted lines need no confirming.
- If the editor exits with an error, I'm asked before anything is saved. If input ends at a question, the draft is kept for later.
- A save, a lending or a return waits up to 30 seconds for the lock. If a save can't get it, or the shared file is missing, damaged or can't be written, the draft is kept and the save can be tried again.
- A save goes to the file that the draft began from, wherever a link leads by then. If a link has taken the place of that file or of its folder, the save is refused and the draft is kept.
- A list of changes gives the first ten, and every other that changes a loan, with its borrower and both counts. It counts the rest.

### Loans
- A loan's count and a piece's `copies` are plain digits, with no sign. `copy` or `copies` may follow the count, in lower case, after a space. A piece only has a limit if its `copies` is one line with just a number below 2^63, which may be 0.
- Names and titles match regardless of case and extra spaces, and one borrower's lines add up. An id is matched exactly, and before any title. A blank `composer` line isn't a composer.
- Moving loans about, even one borrower's lines, never disagrees with a change to them or with deleting the piece. One librarian's new order of loans is kept, and of two, the later save's. If both changed a piece's loans, a line that one of them put in the middle may go last.
- If we both took away a borrower's whole loan of a piece, or the same uncounted line, I'm asked about each loan that just one of us added or increased, on that piece, or with that borrower or text on another. The advice names what was taken away. Deleting a piece takes away its loans, and a loan is increased if it has a higher total or more lines.
- A save warns about each piece that it leaves further over its limit. A return is never refused for being over it.

### The loan commands
- They open no editor, leave drafts alone, and don't name work beside a draft. `--loans` never writes or waits for the lock, and lists uncounted lines too.
- A lending or a return leaves that borrower one line, or none at zero. A new borrower's name is written as it was typed, without the spaces around it.
- I can't take back more than someone has, or leave a loan above 9999, even by a return from several lines. A refusal says why, and leaves the file as it was.
- A name can't have a control character. That includes line and paragraph separators, marks that change the direction of text, and bytes that aren't UTF-8.
- Refusals, and a save's warnings, go to standard error. An option that takes a value is refused if it's given twice.
- For `--lend`, every piece with the title fits. For `--return`, only those of which the borrower has a counted loan do. The question lists them all, and needs standard input and standard error both to be terminals, or no input is read. Its answer is plain digits, and Enter or Ctrl-D exits with 2.
- A number picks the piece that was listed with it, even if the file is sorted or that piece is retitled before I answer. Its copies and loans are counted as they are after I answer. If it's gone by then, the command is refused.
- A piece with no id line is known by its contents, and identical ones by their order. So a pick is refused if such a piece was changed straight in the file meanwhile, or if a look-alike with no id line is seen to have taken over the picked id, which can be missed.
- If a title only comes to fit several pieces while the command waits for the lock, it's refused with the list, even on a terminal.

### Drafts
- `XDG_STATE_HOME` is ignored unless it's a full path, and `HOME` then has to be one.
- A draft belongs to the file's full path. One for another path that has a file, even a new one that took a renamed file's place, or whose path can't be looked at, is only mentioned. One that's open in another terminal isn't offered.
- If a draft's path leads to no file, it's offered for any readable repertoire, even one that has its changes already, and Enter keeps it as it is. If the path now leads to a file through a link, it's offered in the same way, but only for that file. Opening the missing file says where its drafts are.
- A draft that can't be read can't be saved. Its offer gives its first error, the pieces that are still disputed, and every change in the pieces that can be read. A piece whose id or title is in an unreadable paragraph isn't listed as deleted. If such a paragraph could be any piece, the missing ones are listed as "can't find".
- Discarding a draft takes the whole word "discard", and is refused if an open window has saved it since it was listed.
- A save that failed or was interrupted counts as made if the shared file is then found to have all of its changes, or if it led to a draft of disagreements. A later undo is then a change like any other. But if the file has its changes and saving it again would be a question, it stays on offer, and only counts as made once I take back one of those changes.
- A finished draft is removed after 30 days, unless its disagreements are still unsettled. An unfinished one stays until it's saved or discarded.

### Windows that stay open
- An editor has returned at once if it exits within three seconds with nothing changed.
- While a draft of disagreements is unsettled, through any number of rounds, a later save in the window that it came from waits, and is only mentioned. Once the disagreements are saved or discarded, it's offered in that run or the next, if it would then change the file. It brings only what changed in that window since the disagreement.
- A piece that was added in the window is recognized by having the same title, or else the same other fields, if only one piece does. Having no other fields counts as having the same ones.
- If such a piece's title is on one piece in my draft and its other fields are on another, it's listed as deleted and they as added, with new ids. So if I had typed a loan in it, I confirm that deletion. If someone else had changed it, their version is shown beside my two. If they had deleted it, each of the two is a disagreement. If they delete it after my save, both stay.

### Files beside a draft
- A draft with no saved changes is still offered if an interrupted editor left a swap or rescue file beside it. After a save, only a file that was written since counts. If the editor had moved the draft itself to `repertoire.txt~`, it's put back. If it was moved aside to an unknown name, the editor's files are only named, on each run, and it can't be saved or discarded until I put one back.
- My own work there is named when the editor exits, and whenever I open any repertoire to edit. A folder is named and kept as a whole. Neither keeps the draft itself from being removed.
- These names aren't mine, so they go with the draft:
  - One that ends with `~`, Emacs's `#NAME#` and `.#NAME`, and nano's `repertoire.txt.save`, perhaps with a number after it.
  - A swap file's, which is a hidden name, or `repertoire.txt`, followed by `.swa` to `.swp` or `.kate-swp`.
  - The program's own `source`, `base`, `attempt`, `handed_in`, `new_pieces` and `successor`.
