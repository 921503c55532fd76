# repertoire

Lets choir librarians edit one repertoire file at the same time, each in their own editor. You get a
private copy. When your editor exits, your changes are merged with anyone else's, piece by piece and
field by field, and the shared file is replaced in one step. It also keeps track of who has borrowed
copies. It runs on Linux.

    stet build -o tmp/repertoire
    tmp/repertoire choir.txt --create    # the first time
    tmp/repertoire choir.txt

The editor is the command in `VISUAL` or `EDITOR`, or else `vi`. Every librarian needs permission to
write the file and its folder, usually through a shared group. The exit code is 0 when it's finished,
1 when your draft is kept for later, and 2 for an error or a refusal.

## The file

    title: Ave verum corpus
    composer: William Byrd
    borrowed: Ann, 2 copies
    borrowed: Ben, 1 copy
    id: 5be01c77d2

    title: Locus iste
    composer: Anton Bruckner

A blank line separates pieces. Each has one `title`, and any other fields that you like, which may be
repeated. The program gives a new piece its `id`, which is how it's recognized after it has been moved
or retitled. So leave that line with its piece, and remove it from a copy.

A line isn't a field if its first colon is directly followed by `//`, or is directly between two digits.
So give a link or a time a name, as in `link: https://cpdl.org` or `rehearsal: 19:30`.

## Loans

A loan is a `borrowed` line with a name, a comma and a count from 1 to 9999, perhaps followed by `copy`
or `copies`. The count follows the last comma. Names match regardless of case and extra spaces, and one
borrower's lines add up. Any other `borrowed` line is kept, but isn't counted. A piece owns as many as
its `copies` says, if that's one line with just a whole number. Otherwise it has no limit.

    $ tmp/repertoire choir.txt --lend "ave verum" --to Ann --copies 3
    Ave verum (Byrd): 3 out, 37 on the shelf
    $ tmp/repertoire choir.txt --return "ave verum" --from ann --copies 1
    Ave verum (Byrd): 2 out, 38 on the shelf
    $ tmp/repertoire choir.txt --loans
    Ave verum (Byrd): 2 out, 38 on the shelf
      Ann, 2 copies
    The Lamb: 1 out
      Ben, 1 copy
      not counted: the altos
    $ tmp/repertoire choir.txt --loans --to Ann
    Ave verum (Byrd): 2 copies

Name a piece by its id, or else by its whole title, which is matched as names are. Without `--copies`,
`--lend` lends one and `--return` takes back all. Either leaves that borrower one line, or none at
zero. You can't lend more than are on the shelf, leave a loan above 9999, or take back more than
someone has. A refusal says why, exits with 2 and leaves the file as it was.

For `--lend`, every piece with that title fits. For `--return`, only those that the borrower has a loan
of do. If several fit, you're asked:

    $ tmp/repertoire choir.txt --lend "ave verum" --to Cy --copies 2
    Several pieces have that title:
      1. Ave verum (Byrd): 3 out, 37 on the shelf, id: a
      2. Ave verum (Mozart): 2 out, 3 on the shelf, id: m
      3. AVE VERUM: 0 out, id: e
    Which number, or Enter for none? 2
    Ave verum (Mozart): 4 out, 1 on the shelf

Enter or Ctrl-D changes nothing, and exits with 2. Others can save while you decide. The question needs
standard input and standard error both to be terminals. Otherwise no input is read, and the command is
refused with the ids of the pieces that fit.

These commands open no editor and leave drafts alone, and `--loans` never writes or waits for the lock.
If a lending or a return is interrupted, or says that it may have been saved, look at `--loans` before
you run it again.

You can also change loans in your editor. They merge borrower by borrower, so a disagreement shows only
that borrower twice, and their order is never a question. The uncounted lines merge as one more field.
A save isn't held up for lending too many, but warns about each piece that it leaves further over its
limit:

    Warning: Ave verum (Byrd): 41 out, but only 40 owned

If your draft deletes a piece that has loans, you're told who has copies, and have to confirm it.

A loan has no id, so correcting its name or moving it looks like a return and a new loan. If you and
someone else both took away a borrower's whole loan of a piece, or the same uncounted line, you're asked
about each `borrowed` line that just one of you added or increased, on that piece or for that borrower on
another. The advice names what was taken away. Keep the line if it's really another loan.

That misses these, where a loan can still be doubled or brought back:
- Only part of a loan is respelled or moved, while someone returns or moves just as much.
- A line is moved to another piece and is also given another name, or its comma.
- The copies are given to a borrower whose own loan is lowered by as many in the same edit.
- Your save of a return fails, is put off or is killed, someone respells or moves that loan, and you then
  take back part of that save. So as not to lose your undo, the program takes it that the save got through.
- You type a loan that someone else lends and takes back before you save. The file shows no trace of that.

So that you can spot these, every list of your changes gives each changed loan's borrower and both counts:

    changed Zadok (borrowed): Cy from 0 to 1

## When you disagree

If you both changed the same field in different ways, or one of you edited a piece that the other
deleted, nothing is saved yet. Your editor is offered a draft with everything else merged, and both
versions. Keep the lines that you want, and remove the three marker lines.

    title: Ave verum corpus
    #| You and someone else each changed "composer". It was: Bird
    <<<<<<< yours
    composer: Byrd
    =======
    composer: William Byrd
    >>>>>>> theirs
    id: 5be01c77d2

If your first window is still open, what you save there waits until the disagreements are saved or
discarded. It's then offered back, even if it only undoes something.

## If the shared file has lost its pieces

If it lacks more than half of the pieces that your draft began with, and more than one, you're told how
many are missing and where your draft is. Pieces that you deleted too aren't counted. Enter keeps the
draft, which still has them, and leaves the file alone. Restore the file, and the draft can be saved as
usual. If you choose to save at once, the missing pieces are taken for someone's deletions.

## Drafts

Drafts are in `~/.local/state/repertoire`, or in `$XDG_STATE_HOME/repertoire`. After a crash or a
closed terminal, open the file again. You're shown what the draft changes, and can edit it, save it,
discard it or keep it for later. If it has a mistake or a disagreement, you're shown that beside the
changes that can be read, and it can't be saved until it's mended.

A draft belongs to the file that it began from, wherever a link leads later. If that file is gone, the
draft is offered for whichever file you open, with both paths. The program can't tell a renamed file
from another choir's, so you decide: Enter keeps the draft as it is, and editing or saving it makes it
this file's. Opening the missing file says where its drafts are.

Some editors open a window and return at once. If yours returns within three seconds with nothing
changed, the program waits for you to save and press Enter. Anything that you save in that window
afterward is offered back the next time.

That window never gets the ids of the pieces that you added in it, so they're recognized by their title,
or else by their other fields. If the title of one is now on one piece and its other fields are on
another, the program doesn't guess. Both get new ids, and if someone else has changed it, that's a
disagreement, with their version beside your two. There's a limit to this. If you change a new piece's
title and another field between two saves, it counts as another piece. And if you then give its old
title to a second piece, or add one just like it was, that one is taken for it, and gets its loans. To be
safe, close the window and open the file again.

A file that you save in a draft's folder under another name isn't shared, and is never deleted, even if
you discard the draft. You're given its path when the editor exits, and each time that you open a
repertoire to edit, until you remove it. An editor's own files go with the draft, and are told apart by
their names alone, so don't use these for your work:
- A name that ends with `~`, as backups and undo files do.
- A swap file's, which is a hidden name, or `repertoire.txt`, followed by `.swa` to `.swp` or `.kate-swp`.
- Emacs's `#NAME#` and `.#NAME`, and nano's `repertoire.txt.save`, perhaps with a number after it.
- The program's own `source`, `base`, `attempt`, `handed_in`, `new_pieces` and `successor`.

There's one limit. If a save is killed just after it replaced the file, and someone changes one of the
same values before your next run, the program can't tell that the save got through, and takes it that
it didn't. An undo in your open window is then missed. And the draft is offered as unsaved, so saving
it could bring back a loan in it that has since been returned. If that run finds that saving it again
would be a question, it offers the draft, and this limit lasts until you've dealt with that.

## If saves are denied after a crash

A killed save may leave a hidden lock file beside the repertoire, with a name such as
`.choir.txt.9022109cd33f6702.saving~`, that other accounts can't open. Their saves are then denied,
and their drafts are kept. Check that nobody is saving, and remove that file, or ask its owner to if
the folder doesn't let you. Then save again. The repertoire itself is whole.

## What's proved, and what's tested

The rules below are proved, except where they say otherwise. They all rest on some jobs that are only
tested:
- Reading pieces, loans, `copies` and options from text, and writing pieces and marker lines back.
- Matching names and titles, and recognizing a piece by its id line, or by its contents if it has none.
- All that's printed, and understanding your answers, except a piece's number and "discard".
- The order of pieces and lines, and noticing that two orders clash.
- The lock and the atomic replacement, which are Stet's `io.update`, and that the file keeps its mode,
  group and ACL.

**Merging.** A merge compares your draft, and the shared file as it is now, with what the draft began
from. So these rules don't cover a change that was made and then reversed in between. If you and someone
else both record the same loan, and it's returned before you save, your save brings it back. If you both
record a return, and that singer borrows as many again before you save, your save loses the new loan.
- A merge keeps every addition, change and removal by either librarian, alters nothing else, and leaves
  no piece without a title. The very same change on both sides counts once.
- A merge fails exactly when both changed one field in different ways, one edited a piece that the other
  deleted, or both added different pieces with the same id.
- Each borrower's lines count as one field, in any order, and the uncounted lines as another. So changes
  to different borrowers are all kept, and never make it fail.
- If you both took away a borrower's whole loan of a piece, nothing is saved while just one of you has
  raised a count on that piece, or that borrower's on another. The same for uncounted lines, the question
  about a new piece that can't be told apart, and that such doubts aren't raised needlessly, are only tested.
- A draft of disagreements has all of your changes on your side, and all of theirs on theirs. Only what
  you really disagree about is there twice, apart from those doubts, and showing them is only tested. It
  begins from the shared file as your refused save found it.

**Saving.**
- A save writes the merge of one version of your draft with what the shared file has under the lock. If
  that file can be read and is in its place, the merge is only held back for a disagreement or a doubt, or
  to ask about the order or missing pieces. Your answer about the order only counts while the file has the
  order that you were asked about.
- If the file has lost most of your draft's pieces, that's asked about before the order or any
  disagreement. Nothing is written unless you chose to save, when every one of those was already missing.
- A draft that deletes a piece that had loans when it began is only saved after you choose to save.
- Writing down the ids of pieces that were typed straight into the file changes no piece. That it's done
  before each draft is only tested.
- A save, a lending or a return asks to wait 30 seconds for the lock. While it holds the lock, it starts
  no editor and reads no input. Before it writes, it checks every time that no link has taken the place
  of the file or its folder.

**Lending and returning.**
- A lending or a return updates the file at most once, from what it read under the lock. It changes that
  borrower's total and the number out by just that many, and no other borrower, field or piece. That the
  new line reads back as that loan is checked on every call.
- A lending never leaves more out than are owned, going by the lines that are counted. A count is refused
  exactly when there aren't enough on the shelf or with the borrower, or the loan would be above 9999.
  That nothing else holds up a good request is only tested.
- Copies are only lent or returned for the id that you picked by its number or, if you weren't asked, for
  the only piece that fits under the lock. If you're asked, nothing is written unless you type one of the
  numbers. That you're asked when several fit, and what follows a blank or wrong answer, are only tested.
  So is noticing that a look-alike with no id line has taken over the picked id, which can be missed.
- Neither command reads input unless standard input and standard error are both terminals.

**Drafts.** Storing drafts, finding them again and offering them back are only tested. That includes
finding an editor's rescue files, that a draft's file is gone, that a draft waits behind disagreements or
went into them before a crash, and an undo after an interrupted save.
- What you saved in your editor only counts as finished once that same text has been saved to the shared
  file, has gone into a draft of disagreements, or has turned out to hold nothing new. After a crash,
  "nothing new" means that the draft can be read, and the shared file has every change in it.
- A draft is only removed in two cases. You typed "discard", and it still has the text that you were
  offered. Or its copy is missing or has nothing new, and no rescue file was found beside it.
- Removing a draft leaves every file whose name makes it yours. Telling which names those are, and giving
  you the paths, are only tested.
- A draft that's found to be waiting behind disagreements isn't removed, counted as finished, or opened
  for editing or saving.
- Another file's draft only becomes this file's after the message with both paths, and your choice to
  edit or save it.
- Your draft is synced to disk when the editor exits, and again before it counts as finished. That this
  is enough to survive a power cut is only tested.

The tests simulate kills, power cuts, failing disks, a stuck lock and simultaneous saves. They also have
another librarian, or an open window, save just before each file operation of a run. The scripts in
test/ use real processes, a real terminal, real groups and ACLs, twelve lendings at once, and a file of
20,000 pieces. The one for permissions is reported as skipped if the user has only one group, or the
disk has no ACLs.

Not tried: separate Unix accounts, except on a simulated disk, and network folders. Librarians on
different machines need a file system whose locks reach all of them, which a folder that's synced by
copying, such as Dropbox, lacks.
