// Loans that are changed in the editor, while someone else lends, returns or corrects them.
import server/scenarios { CommandResult, write_file }
import ../main { with_choir }
import ../order { Side }
import ../records
import ./fake_editor { edited }
import ./helpers {
  ann_edits, ann_is_interrupted, ann_keeps, anns_drafts, ben_saves, both_sides, desk, edit_as,
  edit_by_hand, expect_prints, kept_draft, offered, save_in_window, shared, someone_runs, text_of,
}
import ./samples { byrds_loans, library, namesakes, respell_ann }

const anns_loan = "borrowed: Ann, 2 copies\n"

const delete_anns_loan = "{anns_loan}>"

// Ann makes a change while someone else does, and puts off their disagreement. Returns its draft.
fn ann_is_asked_about(change: Str, meanwhile: concurrent fn()) -> Text {
  ann = ann_edits("{change};wait 600", "", () => {
    meanwhile()
    write_file("theirs.txt", shared())
  })

  expect ann.exit_code == 1 and ann.stderr.starts_with("Nothing is saved yet.")
  expect shared() == text_of("theirs.txt")
  kept_draft(ann)
}

fn advice_in(draft: Str) -> Text {
  draft.lines().filter(line => line.starts_with(records.advice_mark)).join("\n")
}

const annes_loan = "borrowed: Anne, 2 copies\n"

const bens_loan = "borrowed: Ben, 1 copy\n"
const respell_ben = "Ben, 1>Benny, 1"

test "a loan in the editor merges with a lending and a return" with scenarios {
  with_choir(library, () => {
    retitle = "verum\ncomposer: Byrd>verum corpus\ncomposer: Byrd"
    ann = ann_edits("id: a>borrowed: Di, 4\nid: a;{retitle};wait 600", "", () => {
      someone_runs("--return a --from Ben")
      someone_runs("--lend a --to Cy")
    })

    listed = "  changed Ave verum corpus (title, borrowed): Di from 0 to 4\n"
    expect ann == CommandResult { stderr: "Saved.\n{listed}" }
    expect shared()
      == edited(library, retitle).replace("Ben, 1 copy", "Cy, 1 copy\nborrowed: Di, 4")
    expect desk("--loans").stdout.starts_with("Ave verum corpus (Byrd): 7 out, 33 on the shelf\n")
  })
}

test "a late save in an open window doesn't bring back a loan that was returned" with scenarios {
  with_choir(library, () => {
    expect edit_as("ann", "id: a>borrowed: Di, 4\nid: a").exit_code == 0
    someone_runs("--return a --from Di")
    save_in_window(anns_drafts()[0], "id: a>borrowed: Ed, 1\nid: a")
    expect edit_as("ann", "wait 60", "s\n").exit_code == 0
    expect shared() == library.replace("id: a", "borrowed: Ed, 1\nid: a")
  })
}

test "a disagreement about one loan shows only that one twice" with scenarios {
  with_choir(library, () => {
    ann = ann_edits("Ann, 2>Ann, 3;wait 600", "l\n", () => {
      someone_runs("--return a --from Ann")
      someone_runs("--lend a --to Cy")
    })

    others = "borrowed: Ben, 1 copy\nborrowed: Cy, 1 copy\n"
    expect ann.stderr.starts_with("Nothing is saved yet.")
    expect shared() == library.replace(byrds_loans, others)

    both = """
      #| You and someone else each changed the loan to Ann. It was: Ann, 2 copies
      <<<<<<< yours
      borrowed: Ann, 3 copies
      =======
      #| (deleted)
      >>>>>>> theirs
      """
    expect kept_draft(ann).ends_with(library.replace(byrds_loans, "{both}\n{others}"))

    expect edit_as("ann", "keep theirs", "e\n").exit_code == 0
    expect shared() == library.replace(byrds_loans, others)
  })
}

test "lending too many in the editor is saved with one warning" with scenarios {
  with_choir(library, () => {
    ann = ann_edits("id: m>borrowed: Di, 3 copies\nid: m;wait 600", "", () => {
      someone_runs("--lend m --to Cy --copies 3")
    })

    warning = "Warning: Ave verum (Mozart): 6 out, but only 5 owned\n"
    listed = "  changed Ave verum (borrowed): Di from 0 to 3\n"
    expect ann == CommandResult { stderr: "Saved.\n{listed}{warning}" }
    expect edit_as("ann", "id: m>shelf: 4\nid: m")
      == CommandResult { stderr: "Saved.\n  changed Ave verum (shelf)\n" }
    expect desk("--lend m --to Ed").exit_code == 2
    expect_prints("--return m --from Di", "Ave verum (Mozart): 3 out, 2 on the shelf")
  })
}

test "whatever fails in saving a loan, it counts once beside a later lending, and can be undone"
    with scenarios {
  set_time_limit(120s)
  with_choir(library, () => {
    dis = "borrowed: Di, 4\n"
    ann_is_interrupted("id: a>{dis}id: a")
    window = anns_drafts()[0]
    _ = simulate(() => edit_as("ann", "wait 60", "s\n"))
    someone_runs("--lend a --to Cy")

    is_undone = each(true, false)
    if is_undone { save_in_window(window, "{dis}>") }
    expect edit_as("ann", "wait 60", "s\n").exit_code == 0
    expect shared().count(dis) == if is_undone { 0 } else { 1 }
    expect shared().replace(dis, "") == library.replace("id: a", "borrowed: Cy, 1 copy\nid: a")
  })
}

test "respelling a loan that was returned meanwhile is a disagreement" with scenarios {
  with_choir(namesakes, () => {
    draft = ann_is_asked_about(respell_ann, () => someone_runs("--return a --from Ann"))
    expect draft.contains("{both_sides(annes_loan, "")}borrowed: Ben, 1 copy\nid: a")
    expect advice_in(draft).contains("Ann, 2 copies")

    ann_keeps(:theirs)
    expect shared() == namesakes.replace(anns_loan, "")
    expect desk("--loans").stdout.starts_with("Ave verum (Byrd): 1 out, 39 on the shelf\n")
  })
}

test "deleting a loan that was respelled meanwhile is a disagreement" with scenarios {
  with_choir(namesakes, () => {
    draft = ann_is_asked_about(delete_anns_loan, () => ben_saves(respell_ann))
    expect draft.contains(both_sides("", annes_loan)) and advice_in(draft).contains("Ann, 2 copies")
    ann_keeps(:mine)
    expect shared() == namesakes.replace(anns_loan, "")
  })
}

test "a loan that's respelled in two ways counts once, whichever is kept" with scenarios {
  with_choir(namesakes, () => {
    _ = ann_is_asked_about(respell_ann, () => ben_saves("Ann, 2>Ann Lee, 2"))
    (side, name) = each((Side.mine, "Anne"), (Side.theirs, "Ann Lee"))
    ann_keeps(side)
    expect desk("--loans").stdout.lines()[..4].sorted() == [
      "  {name}, 2 copies",
      "  Ben, 1 copy",
      "Ave verum (Byrd): 3 out, 37 on the shelf",
      "Ave verum (Mozart): 2 out, 3 on the shelf",
    ]
  })
}

test "moving a loan that was returned meanwhile is a disagreement" with scenarios {
  with_choir(namesakes, () => {
    move = "{delete_anns_loan};id: m>{anns_loan}id: m"
    draft = ann_is_asked_about(move, () => someone_runs("--return a --from Ann"))
    expect draft.contains("borrowed: Ben, 2 copies\n{records.advice_mark}")
    ann_keeps(:theirs)
    expect shared() == namesakes.replace(anns_loan, "")
  })
}

test "mending an uncounted loan that was deleted meanwhile is a disagreement" with scenarios {
  with_choir(namesakes, () => {
    edit_by_hand("Ann, 2>Ann 2")
    draft = ann_is_asked_about("Ann 2>Ann, 2", () => ben_saves("borrowed: Ann 2 copies\n>"))
    expect advice_in(draft).contains("Ann 2 copies")
    ann_keeps(:theirs)
    expect shared() == namesakes.replace(anns_loan, "")
  })
}

test "a loan that can't be one that we both took away isn't a question" with scenarios {
  with_choir(namesakes, () => {
    cys_loan = "borrowed: Cy, 1 copy\n"
    (anns, theirs, byrds, zadoks) = each(
      ("{delete_anns_loan};id: d>{cys_loan}id: d", "", "borrowed: Ben, 1 copy\n", "{cys_loan}"),
      ("{respell_ann}", "respell", "{annes_loan}borrowed: Ben, 1 copy\n", ""),
      ("{respell_ann}", "lend", "{annes_loan}{cys_loan}", ""),
    )
    ann = ann_edits("{anns};wait 600", "", () => {
      if theirs == "respell" {
        ben_saves(respell_ann)
      } else if theirs == "lend" {
        someone_runs("--return a --from Ben")
        someone_runs("--lend a --to Cy")
      } else {
        someone_runs("--return a --from Ann")
      }
    })

    expect ann.exit_code == 0 and ann.stderr.starts_with("Saved.")
    expect shared() == namesakes.replace(byrds_loans, byrds).replace("id: d", "{zadoks}id: d")
  })
}

test "after a crash, a return doesn't pass for saved because someone respelled the loan"
    with scenarios {
  with_choir(namesakes, () => {
    ann_is_interrupted("{bens_loan}>")
    ben_saves(respell_ben)
    ann = edit_as("ann", "keep mine", "s\ne\n")
    expect ann.stderr.starts_with(offered) and ann.stderr.contains("Nothing is saved yet.")
    expect shared() == namesakes.replace(bens_loan, "")
  })
}

test "whatever fails in saving a return, respelling the loan doesn't undo it unasked"
    with scenarios {
  set_time_limit(120s)
  with_choir(namesakes, () => {
    ann_is_interrupted("{bens_loan}>")
    _ = simulate(() => edit_as("ann", "wait 60", "s\n"))
    ben_saves("wait 60;{respell_ben}")
    expect edit_as("ann", "wait 60;keep mine", "e\n".repeat(4)).exit_code == 0
    expect shared() == namesakes.replace(bens_loan, "")
  })
}

test "whatever fails in saving a return, an undo isn't lost beside a later lending" with scenarios {
  set_time_limit(120s)
  with_choir(namesakes, () => {
    ann_is_interrupted("{bens_loan}>")
    window = anns_drafts()[0]
    _ = simulate(() => edit_as("ann", "wait 60", "s\n"))
    someone_runs("--lend a --to Cy")

    undo = "{anns_loan}>{byrds_loans}"
    is_in_window = each(true, false)
    if is_in_window { save_in_window(window, undo) }
    expect edit_as("ann", if is_in_window { "wait 60" } else { undo }, "e\n").exit_code == 0
    expect desk("--loans").stdout.starts_with("Ave verum (Byrd): 4 out")
  })
}

test "a piece with a disputed field and a loan in doubt is listed once, and shows both"
    with scenarios {
  with_choir(namesakes, () => {
    ann = ann_edits("Byrd>W. Byrd;{respell_ann};wait 600", "", () => {
      someone_runs("--return a --from Ann")
      ben_saves("Byrd>William Byrd")
    })

    expect ann.stderr.contains("about:\n  Ave verum\nBoth versions")
    expect kept_draft(ann).split_text("\n\n").get(1) == """
      title: Ave verum
      #| You and someone else each changed "composer". It was: Byrd
      <<<<<<< yours
      composer: W. Byrd
      =======
      composer: William Byrd
      >>>>>>> theirs
      copies: 40
      #| You and someone else both took away "Ann, 2 copies" from Ave verum (Byrd).
      #| What only one of you added here may be the same loan. If it's still out, keep it once.
      <<<<<<< yours
      borrowed: Anne, 2 copies
      =======
      >>>>>>> theirs
      borrowed: Ben, 1 copy
      id: a
      """

    ann_keeps(:mine)
    expect desk("--loans").stdout.starts_with("Ave verum (W. Byrd): 3 out, 37 on the shelf\n")
  })
}

test "a loan that's moved off a piece that we both deleted is a disagreement" with scenarios {
  with_choir(namesakes, () => {
    ann = ann_edits("drop Byrd;id: d>{anns_loan}id: d;wait 600", "s\n", () => {
      expect edit_as("ben", "drop Byrd", "s\n").exit_code == 0
    })

    expect ann.stderr.contains("about:\n  Zadok\nBoth versions")
    draft = kept_draft(ann)
    expect draft.contains("{both_sides(anns_loan, "")}id: d") and draft.count("<<<<<<<") == 1
    expect draft.contains("""
      #|   "Ann, 2 copies" from Ave verum (Byrd)
      #|   "Ben, 1 copy" from Ave verum (Byrd)

      title: Zadok
      """)

    expect edit_as("ann", "keep theirs", "e\n").stderr.ends_with("No changes to save.\n")
    expect_prints("--loans", "Ave verum (Mozart): 2 out, 3 on the shelf\n  Ben, 2 copies")
  })
}
