# repertoire

This Linux program lets choir librarians edit one repertoire file at the same time, each in their own
editor. You get a private copy, called a draft. When your editor exits, your changes are merged with
anyone else's, and the shared file is replaced in one step. It also keeps track of borrowed copies.

## A first edit

Build it with `stet build -o tmp/repertoire`, go into `tmp`, and save this as `choir.txt`:

    title: Ave verum
    composer: Bird
    copies: 40
    borrowed: Ann, 2 copies
    id: a

    title: Ave verum
    composer: Mozart
    copies: 5
    id: m

`./repertoire choir.txt` opens a draft in the editor that `VISUAL` or `EDITOR` names, or else in `vi`.
Here `sed` plays the editor, and corrects a name:

    $ VISUAL='sed -i s/Bird/Byrd/' ./repertoire choir.txt
    Saved.
      changed Ave verum (composer)

Add `--create` to start an empty file. Every librarian needs permission to write the file and its
folder. The exit code is 0 when it's finished, 1 when your draft is kept for later, and 2 for an error
or a refusal.

A blank line separates pieces. Each has one `title`, and any other fields that you like, which may be
repeated. Give a link or a time a name too, as in `rehearsal: 19:30`. The program gives a new piece its
`id`, by which it's known after it's moved or retitled. Leave that line with its piece, and remove it
from a copy.

## Loans

A loan is a `borrowed` line with a name, a comma and a count from 1 to 9999. Any other `borrowed` line
is kept, but isn't counted. You can change loans in your editor, or by these commands:

    $ ./repertoire choir.txt --lend a --to Ben --copies 3
    Ave verum (Byrd): 5 out, 35 on the shelf
    $ ./repertoire choir.txt --return "ave verum" --from ann --copies 1
    Ave verum (Byrd): 4 out, 36 on the shelf
    $ ./repertoire choir.txt --loans
    Ave verum (Byrd): 4 out, 36 on the shelf
      Ann, 1 copy
      Ben, 3 copies
    $ ./repertoire choir.txt --loans --to Ben
    Ave verum (Byrd): 3 copies

Without `--copies`, `--lend` lends one and `--return` takes back all. `--lend` refuses to go beyond a
piece's `copies`, while a save from your editor only warns. Name a piece by its id or its whole title.
If several fit, you're asked on a terminal, and are otherwise refused with their ids:

    $ ./repertoire choir.txt --lend "ave verum" --to Cy
    Several pieces have that title:
      1. Ave verum (Byrd): 4 out, 36 on the shelf, id: a
      2. Ave verum (Mozart): 0 out, 5 on the shelf, id: m
    Which number, or Enter for none? 2
    Ave verum (Mozart): 1 out, 4 on the shelf

## When a save needs you

If you both changed a field in different ways, or one of you edited a piece that the other deleted,
nothing is saved yet. You're offered a draft with everything else merged, and both versions. Keep the
lines that you want, and remove the three marker lines.

    title: Ave verum
    #| You and someone else each changed "composer". It was: Byrd
    <<<<<<< yours
    composer: W. Byrd
    =======
    composer: William Byrd
    >>>>>>> theirs

Correcting a loan's name, or moving it, looks like a return and a new loan. So if you both took a loan
away, a new one that may be the same is shown in this way too. Keep it once if it's still out.

You're also asked if you both reordered the pieces, or if your draft deletes most of them, or one that
has loans.

If the shared file has lost most of its pieces, you're told where your draft is, and Enter keeps it.
Restore the file from a backup, and then save the draft as usual. If you have no backup, copy the draft
over the file, and **discard** the draft when it's offered. Saving it would double your new pieces.

## Drafts

After a crash or a closed terminal, open the file again. You're shown what your draft changes, and can
edit it, save it, discard it or keep it for later. If its file is gone, it's offered for whichever file
you open, with both paths. Drafts are in `~/.local/state/repertoire`, or `$XDG_STATE_HOME/repertoire`.

If your editor opens a window and returns at once, the program waits for you to save there and press
Enter. Whatever you save in that window afterward is offered back the next time.

A file that you save beside a draft under another name isn't shared, and is never deleted. You're given
its path until you remove it.

## Limits

**Merging** only compares your draft, and the file as it is now, with what the draft began from.
- There's no history. A draft that loses up to half of its pieces is saved unasked.
- Two librarians who record the same change to a loan get it once. Two who add the same piece get it twice.
- A change that was made and then reversed is invisible. If you both record a loan, and it's returned
  before you save, your save brings it back. If you both record a return, and that singer borrows as many
  again, your save loses the new loan.
- The question about the order can show the same title for both sides.

**Loans** have no ids, so check the counts that each list of your changes gives.
- A corrected loan can be doubled or brought back unasked if only part of it is respelled or moved while
  someone returns or moves as much, if it's moved and also given another name or its comma, or if it goes
  to a borrower whose own loan you lower by as many.
- A date after a loan's last comma is taken for its count. `O'Neil` and `O’Neil` are two borrowers. A
  `due` line doesn't stay with its loan.
- If its output can't be written, a lending still counts, and exits with 101. After that, or any
  interrupted lending or return, look at `--loans` before you try again.

**A window that stays open** never gets the ids of the pieces that you add in it, so it's safest to close
it and open the file again.
- If you change such a piece's title and another field between two saves, it counts as another piece. A
  piece that then has its old title, or is just like it was, is taken for it and gets its loans.
- Undoing the disputed deletion of such a piece doubles it.

**A save that fails, is put off or is killed** can be misjudged.
- If it's killed just after it replaced the file, and someone changes one of the same values before a
  later run finds it saved, it counts as unsaved. An undo in your window is then missed, and saving the
  draft again could bring back a returned loan.
- If it had a return, someone respells or moves that loan, and you then undo part of that save, it
  counts as saved. The loan stays out.
- A kill may leave a lock file beside the repertoire, such as `.choir.txt.9022109cd33f6702.saving~`, that
  denies other accounts' saves. Check that nobody is saving, have it removed, and save again.

**Files**
- A save parts hard links and drops the setgid bit. If the mode can't be set, it warns, and leaves mode 600.
- Work beside a draft goes with it if it's named like the editor's files or the program's, such as
  `choir.txt~` or `base`. NOTES.md lists those names.
- Librarians on different machines need locks that reach them all, which a synced folder such as Dropbox
  lacks. Network folders haven't been tried, and separate accounts only on a simulated disk.

## What's proved, and what's only tested

These rules are proved, within the limits above:
- A merge keeps every change by either librarian, alters nothing else, and leaves no piece without a
  title. It fails exactly when both changed one field or one borrower's loan in different ways, one
  edited a piece that the other deleted, or both added different pieces with one id.
- If you both took away a borrower's whole loan of a piece, nothing is saved while just one of you has
  raised a count on that piece, or that borrower's on another.
- A draft of disagreements has all of your changes on your side, and all of theirs on theirs. Only what's
  disputed or was found to be in doubt is there twice.
- A save writes the merge of your draft with what the file has under the lock. While it holds the lock,
  it starts no editor and reads no input.
- Deleting a piece that had loans when your draft began, or saving into a file that has lost most of its
  pieces, only happens after you choose to save.
- A lending or a return updates the file at most once, and changes only that borrower's loan, by just
  that many. It goes to the piece that you picked, or the only one that fits. A lending never leaves more
  counted copies out than are owned.
- What you saved in your editor only counts as finished once it's in the shared file or in a draft of
  disagreements, or holds nothing new.
- A draft is only removed if you typed "discard", or no work was found in it. Files whose names make them
  yours stay.
- Another file's draft only becomes this file's after you're shown both paths, and choose to edit or save it.

Two more are checked on every call: that no link has taken the file's place before a save, a lending or
a return, and that a loan's new line reads back as that loan.

The proofs rest on these jobs, which are only tested:
- Reading and writing the text, matching names and titles, and keeping the order of pieces and lines.
- Recognizing a piece that has no id line, finding doubts about such a piece or an uncounted line, and
  raising no needless doubts.
- All that's printed, and understanding your answers, except a piece's number and "discard".
- Storing drafts, offering them back, surviving a power cut, and telling whose a file's name makes it.
- The lock, the atomic replacement, and keeping the file's mode, group and ACL.

The tests in src/scenes run the whole program on a simulated machine, with kills, power cuts, failing
disks and simultaneous saves. The scripts in test/ use real processes, terminals and permissions, and a
file of 20,000 pieces. `stet test --scripts` runs them all, and `stet prove` checks the proofs.
