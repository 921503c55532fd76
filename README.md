# repertoire

Lets choir librarians edit one repertoire file at the same time, each in their own editor. You get a
private copy. When your editor exits, your changes are merged with anyone else's, piece by piece and
field by field, and the shared file is replaced in one step. It runs on Linux.

    stet build -o tmp/repertoire
    tmp/repertoire choir.txt --create    # the first time
    tmp/repertoire choir.txt

The editor is the command in `VISUAL` or `EDITOR`, or else `vi`. Every librarian needs permission to
write the file and its folder, usually through a shared group. The exit code is 0 when it's finished,
1 when your draft is kept for later, and 2 for an error.

## The file

    title: Ave verum corpus
    composer: William Byrd
    borrowed: Ann, 2 copies
    borrowed: Ben, 1 copy
    id: 5be01c77d2

    title: Locus iste
    composer: Anton Bruckner

A blank line separates pieces. Each has one `title`, and any other fields that you like, which may be
repeated. The program gives a new piece its `id`, which is how it's recognized after it has been moved
or retitled. So leave that line with its piece, and remove it from a copy.

## When you disagree

If you both changed the same field in different ways, or one of you edited a piece that the other
deleted, nothing is saved yet. Your editor is offered a draft with everything else merged, and both
versions. Keep the lines that you want, and remove the three marker lines.

    title: Ave verum corpus
    #| You and someone else each changed "composer". It was: Bird
    <<<<<<< yours
    composer: Byrd
    =======
    composer: William Byrd
    >>>>>>> theirs
    id: 5be01c77d2

## Drafts

Drafts are in `~/.local/state/repertoire`, or in `$XDG_STATE_HOME/repertoire`. After a crash or a
closed terminal, open the file again. You're shown what the draft changes, and can edit it, save it,
discard it or keep it for later.

Some editors open a window and return at once. If yours returns within three seconds with nothing
changed, the program waits for you to save and press Enter. Anything that you save in that window
afterward is offered back the next time.

## What's proved, and what's tested

Proved:
- A merge keeps every value that either librarian added, changed or removed, and alters no other.
- A merge is refused exactly when both changed one field in different ways, one edited a piece that
  the other deleted, or both added different pieces with the same id. Recognizing a piece by its
  id line is only tested.
- A draft is only marked as done with after a save has succeeded, a new draft has been written for its
  disagreements, or a check has found nothing new in it. It's only removed if a check has found no
  work in it, or you answered "discard". Those checks, and what the new draft holds, are only tested.
- The step that locks and replaces the file starts no editor and reads no answer.

Only tested: reading and writing the format, the order of the pieces, how disagreements are shown, the
lock, the atomic replacement, the file's mode and offering drafts back. The tests simulate kills, power
cuts, failing disks and simultaneous saves. The scripts in test/ use real processes, a real terminal
and a file of 20,000 pieces.

Not tried: separate Unix accounts, and network folders. Librarians on different machines need a file
system whose locks reach all of them, which a folder that's synced by copying, such as Dropbox, lacks.
