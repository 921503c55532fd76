# Reviews

## 2027-01-06, at dadacd0

Three bugs, and some gaps for the owner to decide. All were seen in the built program. "The ticket's
file" is the choir.txt in TICKET.md at that commit: piece `a` is Byrd's Ave verum, of which Ann has 2
copies, and `d` is Zadok, which has no loans.

### Tried, with nothing wrong

- The question on a real terminal: the ticket's answers, Ctrl-C, Ctrl-D, a stop and a hangup. While it
  waited: a sort, a lending of the last copies, a deletion, and a link pointed elsewhere.
- 1,000 random pairs of edits against a separate model, with both sides of all 263 disagreements.
- 100 lendings at once with 37 copies on the shelf, and 600 odd names lent to and returned from.
- A terminal closed under vim, Emacs's kind of leftover files, a damaged shared file, a pipe as the file,
  odd file names, a linked state folder, and an editor and a question left open for 11 minutes.
- 100,000 pieces sorted, added or all disputed, and 50,000 loans or fields in one piece. Each took
  under 3 s.

Not tried: other accounts, so also the lock file that a killed save leaves them, network folders and
power cuts.

### Bugs, worst first

**1. A save can lose a new loan, or bring back a returned one, with no question.** With the ticket's file:

- Ann brings her copies back, so I delete her line in my editor, and leave it open. The other librarian
  still sees her listed, and runs `--return a --from Ann`. Later she borrows again, by
  `--lend a --to Ann --copies 2`. I close my editor. It says "Saved." and exits with 0, and
  `--loans --to Ann` prints nothing.
- I add `borrowed: Cy, 1 copy` to Zadok. Meanwhile someone runs `--lend d --to Cy`, and later
  `--return d --from Cy`. I close my editor. It says "Saved.", and Cy has a copy again.

One librarian can get both alone: the program is killed while the editor is open, they redo the entry by
command, and they save the draft when it's offered after the later command.

Right: Ann keeps her new loan and Cy's stays returned, or else I'm asked. NOTES.md says that my edit and
the first command are one and the same change, so only the second command is new, and it's undone. That
breaks rules 1 and 9, and README.md called it proved that it can't happen. Their one exception doesn't
apply, since no save was killed.

**2. Retitling a new piece can move its loan to another piece.** In a window that stays open, I add
`title: Gloria`, `composer: Vivaldi`, and it's saved. Someone runs `--lend gloria --to Cy`, which prints
`Gloria (Vivaldi): 1 out`. In that window I add `title: Gloria`, `composer: Rutter`, and retitle the first
one `Gloria in D` to tell them apart. I save the draft when it's offered.

Right: Cy has the Vivaldi, or else I'm asked. SPEC.md says that changes merge even if someone retitled a
piece, and only the Vivaldi's title changed.

It lists "added Gloria in D" and "changed Gloria (composer)", and exits with 0. `--loans` then prints
`Gloria (Rutter): 1 out`, with Cy, and the Vivaldi has no loan. This follows the wording of NOTES.md's
rule for recognizing a new piece, but nobody lent the Rutter.

**3. A field's name can be respelled (minor).** I add `Maße: A4` to a piece, and save. Right: `maße: A4`,
since NOTES.md only puts names in lower case. The file gets `masse: A4`, which is another word. Likewise
`Größe` becomes `grösse`.

### For the owner to decide

These look deliberate, or nothing rules them out, but each could hurt a librarian.

1. **Should a save ask if the shared file has lost most of its pieces?** If it's emptied while I add
   Gloria, I'm told "Saved.", and it holds just Gloria. If another program is partway through writing it
   in place, and has stopped between pieces, my save replaces it with that part. The rest of that write
   is lost, and 1 of 4 pieces was left. Only my own draft is checked for being cut short.
2. **Should the same change to a loan count once?** I hand Ann a copy and change her 2 to 3, while someone
   hands her another by `--lend a --to Ann`. She has 4, and the file says 3, with no warning.
3. **Should `--lend` warn about what it can't count?** With `copies: 2` and `borrowed: Ann, 2 Copies`, it
   lends 2 more. With `copies: 2 (one torn)`, it lends 5. The other way about,
   `borrowed: Ann, 2 copies, January 6, 2027` counts as 2027 copies.
4. **Should a late save be offered after a discard?** If the window is still open, and its editor makes
   the folder again to save new work, the next run only says "Skipped the draft", with an error about a
   missing `base`.
5. **Should "save" at the question about deletions read the draft again?** If I put the piece back in my
   open window, save there and answer `s`, it's still deleted, with its loans. My undo is offered on the
   next run.
6. **Should a slow launcher be waited for?** If I choose to edit a recovered draft, and the editor takes
   3.5 s to return from opening its window, the half-finished draft is shared at once.
7. **Can a pick rely on contents alone?** I pick a piece that's just `title: G`, with no id line.
   During the question, someone gives it a composer straight in the file, and types another bare
   `title: G` at the end. The new one is lent. NOTES.md says that such a pick is refused, but the edit
   can't be told from moving my piece and adding another.
8. **Is any line with a colon a field?** A line that's just `https://cpdl.org/Zadok` is saved as
   `https: //cpdl.org/Zadok`, and `Sung at St Mary, 10:30` as `sung at st mary, 10: 30`.
9. **Should hard links be mentioned?** After a save, the file's other name silently keeps the old text.
10. **Should lost output have the "may have been saved" advice?** `--lend d --to Cy >/dev/full` lends the
    copy and exits with 101, which README.md doesn't list. A script that tries again lends twice.

The limit after a killed save, which the owner has settled, is as README.md says: a returned loan came
back.

## 2027-01-06, again, at 421be2c

This looked where the review above didn't. The code is the same, so that review's bugs and questions
still stand. There are four more bugs, numbered on from those, and all were seen in the built program.

### Tried, with nothing wrong

- A real kill, and then an I/O error, at each system call that opens, reads, writes, syncs or renames a
  file, in a quiet save and in a disputed one (by `strace -e inject`). In all 1,524 runs, whatever the
  editor had saved reached the file, once. One run lost the file's mode, which is bug 6.
- A group or an ACL that can't be set, a limit on file size, extended attributes, `--create` under three
  umasks, and 20 lendings at once with `flock` failing.
- Ctrl-Z, `bg` and `fg` under vim, killing the program under it, and an editor that leaves the terminal
  non-blocking or dies in the foreground. Closed standard input or error, and an ignored SIGCHLD.
- Odd names for the home and shared folders, a draft opened as the shared file, the program as its own
  editor and piped into itself, a draft pasted twice, UTF-16, and Windows line endings.
- 100,000 new pieces retitled or spoiled in an open window, 100,000 identical ones, 50,000 lines for one
  borrower, and a line of 300 MB. Each took under 3 s.

Still not tried: other accounts, real network folders and power cuts.

### Bugs, worst first

**4. Correcting a loan can bring it back after a return, or double it, with no question.** With the
ticket's file, each in one ordinary edit:

- I correct `Ann` to `Anne`. Meanwhile someone runs `--return a --from Ann`. I close my editor. It says
  "Saved." and exits with 0, and `--loans` has `Anne, 2 copies` and 3 out, though only Ben's one is.
- I correct `Ann` to `Anne`, while the other librarian makes it `Ann Lee`. Both are told "Saved.". The
  piece has both lines, and `5 out, 35 on the shelf`, though 3 are out and nobody lent any.
- I move Ann's line to the Mozart, where it belonged, while it's returned as above. She has 2 copies of
  the Mozart. Likewise, if I give `borrowed: Ann 2 copies` its comma while the other librarian deletes
  that line, the loan is back.

Right: I'm asked, as I am if she returns just one of the two. We both changed the same line in different
ways. Merging by borrower is what the ticket on loans asked for, but it also said that no merge doubles a
loan or brings back one that was returned, which is rule 9 in NOTES.md. Unlike bug 1, nothing here is
recorded twice or reversed.

**5. Undoing the deletion of a new piece doubles it.** In a window that stays open, I add `title: Gloria`,
and it's saved. I give it `copies: 2`, and save that when it's offered. Someone runs
`--lend gloria --to Cy --copies 2`. I delete the piece in my window by mistake, saving that is a
disagreement, and I keep it for later. I undo the deletion in the window. On the next run I keep their
side, and save my undo, which is offered as "added Gloria".

Right: one Gloria, or else I'm asked, as I am when I do this to Zadok. NOTES.md says that a new piece is
recognized by its title, and this one's title never changed.

It says "Saved." and exits with 0. The file has two Glorias with different ids, each with `copies: 2`.
The second has no loan, so it shows two copies on the shelf that don't exist.

**6. A save that can't keep the file's mode goes ahead (seen only with an injected fault).** The file has
mode 660, and setting a mode fails, as under
`strace -f -e inject=fchmod:error=EPERM tmp/main choir.txt --lend d --to Cy`, or with `EIO`.

Right: it's refused, as it is when the group or the ACL can't be set. NOTES.md says so, and it's rule 5.

It's saved, and exits with 0, with a line that a file "has fewer permissions or fewer attributes than it
had before". The mode is 600, which shuts out the rest of the group. A save from the editor does the same.

**7. The question about the order can show the same thing for both sides (minor).** With the ticket's file,
I put the pieces in the order m, a, e, d, while someone saves a, m, e, d. Both are sorts by title.

Right: I can see where they part, as NOTES.md says. I'm shown `yours has  Ave verum` and
`theirs has Ave verum`, and nothing else to choose by.

### For the owner to decide

11. **Should a file that was saved beside the draft be named before it's deleted?** In vim I add Gloria,
    run `:saveas %:h/choir.txt`, which is what "Save As" does in the draft's folder, and quit. I'm told
    "No changes to save.". No later run mentions that file, and one after 30 days deletes it. That's hard
    to square with rule 4.
12. **Should a rescue file be named when only the editor is killed?** Vim is killed with Gloria typed but
    not saved. I'm told of the signal, and answer `s`, which says "No changes to save.". Its swap file has
    Gloria, but isn't named in that run or the next. It is named if the program is killed too.
13. **Should an Enter that was typed before a question answer it?** I press Enter in the terminal while
    my editor, which doesn't read it, is still open. Someone else saves a new order meanwhile. The
    question about the order takes that Enter for "yours", and their order is gone before I can read it.
14. **Is half of the pieces too many to lose unasked?** A draft of 100 pieces is cut off in the 61st, at
    `composer: Comp`, and the editor exits with 0. It's saved at once, and the deletions are listed
    afterward. 39 pieces are gone, and the 61st has a new id and no `copies`.
15. **Should two new pieces with one title be recognized?** In an open window I add Vivaldi's Gloria and
    Rutter's, and they're saved. Someone deletes the Rutter. I give both `copies: 9`. That's listed as two
    deletions and two additions, and saving it brings the Rutter back with no disagreement.
16. **Should repeated fields keep their places?** A piece has Ann's loan, `due: March`, Ben's loan and
    `due: June`, in that order. Saving puts each field's lines together. After Ann's return, Ben's loan is
    followed by `due: March`.
17. **Should straight and curly apostrophes match?** With `borrowed: O’Neill, 2`,
    `--loans --to "O'Neill"` prints nothing and exits with 0.
18. **Should lines that end in a bare carriage return be refused?** Such a shared file is read as one long
    title, so `--loans` prints nothing. Such a draft is read as one line of advice, so the first pieces
    that are typed into an empty repertoire get "No changes to save.".

## 2027-01-07, since those reviews

Bugs 2, 3 and 4 are fixed, and questions 1, 8 and 11 are settled. Bug 1 stays as a limit, which README.md
gives. Bugs 5, 6 and 7 and the other questions are still open.
