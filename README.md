# repertoire

Lets choir librarians edit one repertoire file at the same time, each in their own editor. You get a
private copy. When your editor exits, your changes are merged with anyone else's, piece by piece and
field by field, and the shared file is replaced in one step. It also keeps track of who has borrowed
copies. It runs on Linux.

    stet build -o tmp/repertoire
    tmp/repertoire choir.txt --create    # the first time
    tmp/repertoire choir.txt

The editor is the command in `VISUAL` or `EDITOR`, or else `vi`. Every librarian needs permission to
write the file and its folder, usually through a shared group. The exit code is 0 when it's finished,
1 when your draft is kept for later, and 2 for an error or a refusal.

## The file

    title: Ave verum corpus
    composer: William Byrd
    borrowed: Ann, 2 copies
    borrowed: Ben, 1 copy
    id: 5be01c77d2

    title: Locus iste
    composer: Anton Bruckner

A blank line separates pieces. Each has one `title`, and any other fields that you like, which may be
repeated. The program gives a new piece its `id`, which is how it's recognized after it has been moved
or retitled. So leave that line with its piece, and remove it from a copy.

## Loans

A loan is a `borrowed` line with a name, a comma and a count from 1 to 9999, perhaps followed by `copy`
or `copies`. The count follows the last comma. Names match regardless of case and extra spaces, and one
borrower's lines add up. Any other `borrowed` line is kept, but isn't counted. A piece owns as many as
its `copies` says, if that's one line with just a whole number. Otherwise it has no limit.

    $ tmp/repertoire choir.txt --lend "ave verum" --to Ann --copies 3
    Ave verum (Byrd): 3 out, 37 on the shelf
    $ tmp/repertoire choir.txt --return "ave verum" --from ann --copies 1
    Ave verum (Byrd): 2 out, 38 on the shelf
    $ tmp/repertoire choir.txt --loans
    Ave verum (Byrd): 2 out, 38 on the shelf
      Ann, 2 copies
    The Lamb: 1 out
      Ben, 1 copy
      not counted: the altos
    $ tmp/repertoire choir.txt --loans --to Ann
    Ave verum (Byrd): 2 copies

Name a piece by its id, or else by its whole title, which is matched as names are. Without `--copies`,
`--lend` lends one and `--return` takes back all. Either leaves that borrower one line, or none at
zero. You can't lend more than are on the shelf, leave a loan above 9999, or take back more than
someone has. A refusal says why, exits with 2 and leaves the file as it was.

For `--lend`, every piece with that title fits. For `--return`, only those that the borrower has a loan
of do. If several fit, you're asked:

    $ tmp/repertoire choir.txt --lend "ave verum" --to Cy --copies 2
    Several pieces have that title:
      1. Ave verum (Byrd): 3 out, 37 on the shelf, id: a
      2. Ave verum (Mozart): 2 out, 3 on the shelf, id: m
      3. AVE VERUM: 0 out, id: e
    Which number, or Enter for none? 2
    Ave verum (Mozart): 4 out, 1 on the shelf

Enter or Ctrl-D changes nothing, and exits with 2. Others can save while you decide. The question needs
standard input and standard error both to be terminals. Otherwise no input is read, and the command is
refused with the ids of the pieces that fit.

These commands open no editor and leave drafts alone, and `--loans` never writes or waits for the lock.
If a lending or a return is interrupted, or says that it may have been saved, look at `--loans` before
you run it again.

You can also change loans in your editor. They merge borrower by borrower, so a disagreement shows only
that borrower twice, and their order is never a question. The uncounted lines merge as one more field.
A save isn't held up for lending too many, but warns about each piece that it leaves further over its
limit:

    Warning: Ave verum (Byrd): 41 out, but only 40 owned

If your draft deletes a piece that has loans, you're told who has copies, and have to confirm it.

## When you disagree

If you both changed the same field in different ways, or one of you edited a piece that the other
deleted, nothing is saved yet. Your editor is offered a draft with everything else merged, and both
versions. Keep the lines that you want, and remove the three marker lines.

    title: Ave verum corpus
    #| You and someone else each changed "composer". It was: Bird
    <<<<<<< yours
    composer: Byrd
    =======
    composer: William Byrd
    >>>>>>> theirs
    id: 5be01c77d2

If your first window is still open, what you save there waits until the disagreements are saved or
discarded. It's then offered back, even if it only undoes something.

## Drafts

Drafts are in `~/.local/state/repertoire`, or in `$XDG_STATE_HOME/repertoire`. After a crash or a
closed terminal, open the file again. You're shown what the draft changes, and can edit it, save it,
discard it or keep it for later. If it has a mistake or a disagreement, you're shown that beside the
changes that can be read, and it can't be saved until it's mended.

A draft belongs to the file that it began from, wherever a link leads later. If that file is gone, the
draft is offered for whichever file you open, with both paths. The program can't tell a renamed file
from another choir's, so you decide: Enter keeps the draft as it is, and editing or saving it makes it
this file's. Opening the missing file says where its drafts are.

Some editors open a window and return at once. If yours returns within three seconds with nothing
changed, the program waits for you to save and press Enter. Anything that you save in that window
afterward is offered back the next time.

There's one limit. If a save is killed just after it replaced the file, and someone changes one of the
same values before your next run, the program can't tell that the save got through, and takes it that
it didn't. An undo in your open window is then missed. And the draft is offered as unsaved, so saving
it could bring back a loan in it that has since been returned.

## If saves are denied after a crash

A killed save may leave a hidden lock file beside the repertoire, with a name such as
`.choir.txt.9022109cd33f6702.saving~`, that other accounts can't open. Their saves are then denied,
and their drafts are kept. Check that nobody is saving, and remove that file, or ask its owner to if
the folder doesn't let you. Then save again. The repertoire itself is whole.

## What's proved, and what's tested

Proved, each with where its proof stops:
- A merge keeps every piece and value that either librarian added, changed or removed, alters no
  other, and leaves no piece without a title. It's refused exactly when both changed one field in
  different ways, one edited a piece that the other deleted, or both added different pieces with the
  same id. Recognizing a piece, by its id line or by its contents if it's new, and the order of the
  merged pieces, are only tested.
- For loans, that holds of each borrower's lines, in any order, and of the uncounted lines together.
  So a merge loses no loan, doubles none and brings back none that was returned since the draft began,
  and changes to different borrowers never disagree. The very same change on both sides counts once.
  Reading the name and the count from a line, matching names, and the order of the merged loans, are
  only tested.
- A lending or a return updates the file at most once, from what it read under the lock. It changes that
  borrower's total and the number out by just that many, and no other borrower, field or piece. A
  lending never leaves more out than are owned. Once the piece is found, it's refused exactly when
  there aren't enough on the shelf or with the borrower, or the loan would be above 9999. That the new
  line reads back as that loan is checked on every call. Reading the options and `copies`, the line's
  place and spelling, and all that's printed, warnings included, are only tested.
- Copies are only lent or returned for the piece with the id that you picked by its number or, if you
  weren't asked, the only one that fits under the lock. If you're asked and pick none, nothing is
  written. Matching titles, the list's order and the number shown beside each piece, and noticing that
  an id has passed to a look-alike with no id line, are only tested.
- A lending or a return reads no input unless standard input and standard error are both terminals, and
  none while it holds the lock. That it does ask when several fit, and again after a wrong answer, is
  only tested.
- A draft that deletes a piece that had loans when it began is only saved after you choose to save.
  That the question names the borrowers is only tested.
- What a save writes is that merge, of one reading of your draft with what the shared file had under
  the lock. If that file can be read and is found in its place, the merge is only held back for a
  disagreement, or to ask about the order. Your answer only counts while the file has the order that
  you were asked about. Noticing that two orders clash, reading that answer, and turning text into
  pieces and back, are only tested.
- Writing down the ids of pieces that were typed straight into the file writes back just the pieces
  that were read under the lock. That it's done before each draft is only tested.
- A draft of disagreements has all of your changes on your side and all of theirs on their side. Only
  what you really disagree about is there twice, and the rest is merged. It's measured from the very
  file that your save was refused against. Writing it out with its marker lines is only tested.
- A draft's text is only marked as done with after that same text has been saved, has been carried
  into a draft of disagreements, or has turned out to hold nothing new. After a crash, that last case
  needs a readable draft whose every change is in the shared file. That this covers a new order rests
  on the merge's ordering, which is only tested. So is finding, after a crash, that a text was carried
  into a draft of disagreements.
- A draft is only removed if you typed "discard", or if its copy is missing or unchanged and no
  rescue file was found beside it. After "discard", the copy has to be found to still have the text that
  you were offered. Finding rescue files, and what an offer lists, are only tested.
- A draft that's found to be waiting behind disagreements isn't removed, marked as done with or taken
  up. Finding that it waits, and offering it afterward, are only tested.
- A draft that was stored for another path is only taken up after the message with both paths, and your
  choice to edit or save it. A save only writes after finding, under the lock, that the file's path has
  no link in it. That this is the path that the draft began from, and finding that a file is gone, are
  only tested.
- The draft's copy is synced when the editor exits, and again before it's marked as done with. That
  this is enough to survive a power cut is only tested.
- The step that locks and replaces the file starts no editor, reads no answer, and asks to wait 30
  seconds for the lock. The lock and the atomic replacement are Stet's `io.update`, and are only
  tested here.

Also only tested: that the file keeps its mode, group and ACL, how a draft and its base are stored, and
that unfinished drafts are offered back, an undo after an interrupted save included. The rule about
links is checked on every save.

The tests simulate kills, power cuts, failing disks, a stuck lock and simultaneous saves. They also have
another librarian, or an open window, save just before each file operation of a run. The scripts in
test/ use real processes, a real terminal, real groups and ACLs, twelve lendings at once, and a file of
20,000 pieces. The one for permissions is reported as skipped if the user has only one group, or the
disk has no ACLs.

Not tried: separate Unix accounts, except on a simulated disk, and network folders. Librarians on
different machines need a file system whose locks reach all of them, which a folder that's synced by
copying, such as Dropbox, lacks.
