# Reviews

## 2027-01-06, at dadacd0

Three bugs, and some gaps for the owner to decide. All were seen in the built program. "The ticket's
file" is the choir.txt in TICKET.md at that commit: piece `a` is Byrd's Ave verum, of which Ann has 2
copies, and `d` is Zadok, which has no loans.

### Tried, with nothing wrong

- The question on a real terminal: the ticket's answers, Ctrl-C, Ctrl-D, a stop and a hangup. While it
  waited: a sort, a lending of the last copies, a deletion, and a link pointed elsewhere.
- 1,000 random pairs of edits against a separate model, with both sides of all 263 disagreements.
- 100 lendings at once with 37 copies on the shelf, and 600 odd names lent to and returned from.
- A terminal closed under vim, Emacs's kind of leftover files, a damaged shared file, a pipe as the file,
  odd file names, a linked state folder, and an editor and a question left open for 11 minutes.
- 100,000 pieces sorted, added or all disputed, and 50,000 loans or fields in one piece. Each took
  under 3 s.

Not tried: other accounts, so also the lock file that a killed save leaves them, network folders and
power cuts.

### Bugs, worst first

**1. A save can lose a new loan, or bring back a returned one, with no question.** With the ticket's file:

- Ann brings her copies back, so I delete her line in my editor, and leave it open. The other librarian
  still sees her listed, and runs `--return a --from Ann`. Later she borrows again, by
  `--lend a --to Ann --copies 2`. I close my editor. It says "Saved." and exits with 0, and
  `--loans --to Ann` prints nothing.
- I add `borrowed: Cy, 1 copy` to Zadok. Meanwhile someone runs `--lend d --to Cy`, and later
  `--return d --from Cy`. I close my editor. It says "Saved.", and Cy has a copy again.

One librarian can get both alone: the program is killed while the editor is open, they redo the entry by
command, and they save the draft when it's offered after the later command.

Right: Ann keeps her new loan and Cy's stays returned, or else I'm asked. NOTES.md says that my edit and
the first command are one and the same change, so only the second command is new, and it's undone. That
breaks rules 1 and 9, and README.md called it proved that it can't happen. Their one exception doesn't
apply, since no save was killed.

**2. Retitling a new piece can move its loan to another piece.** In a window that stays open, I add
`title: Gloria`, `composer: Vivaldi`, and it's saved. Someone runs `--lend gloria --to Cy`, which prints
`Gloria (Vivaldi): 1 out`. In that window I add `title: Gloria`, `composer: Rutter`, and retitle the first
one `Gloria in D` to tell them apart. I save the draft when it's offered.

Right: Cy has the Vivaldi, or else I'm asked. SPEC.md says that changes merge even if someone retitled a
piece, and only the Vivaldi's title changed.

It lists "added Gloria in D" and "changed Gloria (composer)", and exits with 0. `--loans` then prints
`Gloria (Rutter): 1 out`, with Cy, and the Vivaldi has no loan. This follows the wording of NOTES.md's
rule for recognizing a new piece, but nobody lent the Rutter.

**3. A field's name can be respelled (minor).** I add `Maße: A4` to a piece, and save. Right: `maße: A4`,
since NOTES.md only puts names in lower case. The file gets `masse: A4`, which is another word. Likewise
`Größe` becomes `grösse`.

### For the owner to decide

These look deliberate, or nothing rules them out, but each could hurt a librarian.

1. **Should a save ask if the shared file has lost most of its pieces?** If it's emptied while I add
   Gloria, I'm told "Saved.", and it holds just Gloria. If another program is partway through writing it
   in place, and has stopped between pieces, my save replaces it with that part. The rest of that write
   is lost, and 1 of 4 pieces was left. Only my own draft is checked for being cut short.
2. **Should the same change to a loan count once?** I hand Ann a copy and change her 2 to 3, while someone
   hands her another by `--lend a --to Ann`. She has 4, and the file says 3, with no warning.
3. **Should `--lend` warn about what it can't count?** With `copies: 2` and `borrowed: Ann, 2 Copies`, it
   lends 2 more. With `copies: 2 (one torn)`, it lends 5. The other way about,
   `borrowed: Ann, 2 copies, January 6, 2027` counts as 2027 copies.
4. **Should a late save be offered after a discard?** If the window is still open, and its editor makes
   the folder again to save new work, the next run only says "Skipped the draft", with an error about a
   missing `base`.
5. **Should "save" at the question about deletions read the draft again?** If I put the piece back in my
   open window, save there and answer `s`, it's still deleted, with its loans. My undo is offered on the
   next run.
6. **Should a slow launcher be waited for?** If I choose to edit a recovered draft, and the editor takes
   3.5 s to return from opening its window, the half-finished draft is shared at once.
7. **Can a pick rely on contents alone?** I pick a piece that's just `title: G`, with no id line.
   During the question, someone gives it a composer straight in the file, and types another bare
   `title: G` at the end. The new one is lent. NOTES.md says that such a pick is refused, but the edit
   can't be told from moving my piece and adding another.
8. **Is any line with a colon a field?** A line that's just `https://cpdl.org/Zadok` is saved as
   `https: //cpdl.org/Zadok`, and `Sung at St Mary, 10:30` as `sung at st mary, 10: 30`.
9. **Should hard links be mentioned?** After a save, the file's other name silently keeps the old text.
10. **Should lost output have the "may have been saved" advice?** `--lend d --to Cy >/dev/full` lends the
    copy and exits with 101, which README.md doesn't list. A script that tries again lends twice.

The limit after a killed save, which the owner has settled, is as README.md says: a returned loan came
back.
