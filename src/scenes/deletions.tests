// Saves that have to be confirmed, because the draft or the shared file has lost pieces.
import tasks
import server/scenarios { CommandResult, read_file, start_command, write_file }
import ../main { with_choir }
import ./fake_editor { edited }
import ./helpers {
  ann_edits, ann_is_interrupted, anns_drafts, command, draft_path, edit_as, edit_by_hand, insisting,
  offered, read_draft, shared, someone_runs, without_ids,
}
import ./samples { ann_sorts, ave, library, locus, mass, namesakes, original }

const byrds_borrowers = "  Ave verum (Byrd): Ann, 2 copies; Ben, 1 copy\n"

const append_gloria = "id: e>id: e\n\ntitle: Gloria"

// Leaves the shared file just its first pieces, and returns what it has then.
fn cut_to(count: Size) -> Text {
  kept = namesakes.split_text("\n\n").list().first_items(count).map(piece => "{piece}\n").join("\n")
  write_file("shared/choir.txt", kept)
  kept
}

test "deleting most of the pieces has to be confirmed" with scenarios {
  with_choir(original, () => {
    expect edit_as("ann", "{original}>").exit_code == 1 and shared() == original
    expect edit_as("ben", "{original}>", "s\n").exit_code == 0 and shared() == ""
  })
}

test "deleting a piece with loans has to be confirmed, even after a crash" with scenarios {
  with_choir(library, () => {
    ann = edit_as("ann", "drop Byrd;wait 60", each("", "\n"))
    expect ann.exit_code == 1 and ann.stderr.contains(byrds_borrowers) and shared() == library
    expect edit_as("ann", "", "s\n").exit_code == 1 and shared() == library
    expect edit_as("ann", "", "s\ns\n").exit_code == 0 and shared() == edited(library, "drop Byrd")
  })
}

test "deleting a piece with no loans isn't a question" with scenarios {
  with_choir(library, () => {
    if each(true, false) { edit_by_hand("id: d>borrowed: the basses\nid: d") }
    expect edit_as("ann", "drop Zadok") == CommandResult { stderr: "Saved.\n  deleted Zadok\n" }
  })
}

test "one question covers deleting most pieces, and names every borrower" with scenarios {
  with_choir("title: A\nborrowed: Cy, 1\n\n".repeat(12), () => {
    ann = edit_as("ann", "drop Cy", "s\n")
    expect ann.exit_code == 0 and ann.stderr.count("  A: Cy, 1 copy\n") == 12 and shared() == ""
  })
}

test "deleting a piece that was lent meanwhile is a disagreement, and is then confirmed"
    with scenarios {
  with_choir(library, () => {
    ann = ann_edits(insisting("drop Zadok"), "e\n", () => someone_runs("--lend d --to Cy"))
    expect ann.exit_code == 1 and ann.stderr.contains("  Zadok: Cy, 1 copy\n")
    expect shared() == library.replace("id: d", "borrowed: Cy, 1 copy\nid: d")
  })
}

test "a save into a file that has lost most of its pieces is a question, and Enter keeps the draft"
    with scenarios {
  with_choir(namesakes, () => {
    (left, also) = each((1, ""), (0, ""), (0, ";Zadok>Zadok the Priest"))
    ann = start_command(command("ann", "{append_gloria}{also};wait 600"))
    _ = tasks.sleep(1m)
    cut = cut_to(left)
    _ = tasks.sleep(1h)

    draft = draft_path(anns_drafts()[0]).display()
    expect ann.stderr().contains("{4 - left} of 4 pieces are missing")
      and ann.stderr().contains(draft)
    ann.type_text("\n")
    expect ann.wait_for_exit(1m) == 1 and shared() == cut and anns_drafts().size == 1
    expect read_file(draft)?.count("title: ") == 5
    expect edit_as("ann", "wait 60").stderr.starts_with(offered)
  })
}

test "choosing to save into a file that was cut short merges, and half of it isn't a question"
    with scenarios {
  with_choir(namesakes, () => {
    left = each(1, 2)
    ann = ann_edits("{append_gloria};wait 600", "s\n", () => { _ = cut_to(left) })
    expect ann.exit_code == 0 and ann.stderr.contains("are missing") == (left == 1)
    saved = shared()
    expect without_ids(saved) == without_ids("{cut_to(left)}\ntitle: Gloria")
  })
}

test "whatever a draft changes, it isn't done with unasked once the file is emptied"
    with scenarios {
  with_choir(namesakes, () => {
    change = each("drop Zadok", "Zadok>Zadok the Priest", "{append_gloria}")
    ann = if each(true, false) {
      ann_edits("{change};wait 600", "\n", () => { _ = cut_to(0) })
    } else {
      ann_is_interrupted(change)
      _ = cut_to(0)
      edit_as("ann", "", "s\n\n")
    }

    expect ann.exit_code == 1 and ann.stderr.contains("are missing") and shared() == ""

    // The file is put back from a backup.
    write_file("shared/choir.txt", namesakes)
    expect edit_as("ann", "", "s\n").exit_code == 0
    expect without_ids(shared()) == without_ids(edited(namesakes, change))
  })
}

test "the question about missing pieces blocks nobody, and is asked again if more go"
    with scenarios {
  with_choir(namesakes, () => {
    ann = start_command(command("ann", "{append_gloria};wait 600"))
    _ = tasks.sleep(1m)
    _ = cut_to(1)
    _ = tasks.sleep(1h)
    someone_runs("--lend a --to Cy")
    more_go = each(true, false)
    if more_go { _ = cut_to(0) }

    ann.type_text("s\n\n")
    expect ann.wait_for_exit(1m) == if more_go { 1 } else { 0 }
    expect ann.stderr().contains("4 of 4 pieces are missing") == more_go
    expect shared().contains("Gloria") == not more_go
  })
}

test "missing pieces are asked about once, before the order and the disagreements" with scenarios {
  with_choir("{original}\n{mass}\n" + "title: T\n\n".repeat(4), () => {
    ann = ann_edits(insisting("{ann_sorts};Bird>Byrd"), "s\ny\ne\n", () => {
      write_file("shared/choir.txt", "{mass}\n{original.replace("Bird", "W. Byrd")}")
    })

    expect ann.exit_code == 0 and ann.stderr.count("4 of 7 pieces are missing") == 1
    expect shared() == "{ave.replace("Bird", "Byrd")}\n{locus}\n{mass}"
  })
}

test "pieces that I deleted too count in the whole, and not as missing" with scenarios {
  with_choir(namesakes, () => {
    ann = ann_edits("drop Zadok;wait 600", "", () => { _ = cut_to(1) })
    expect ann == CommandResult { stderr: "Saved.\n  deleted Zadok\n" }
    expect namesakes.starts_with("{shared()}\ntitle: Zadok\n")
  })
}

test "an emptied file can be restored from the draft, which is then discarded" with scenarios {
  with_choir(namesakes, () => {
    expect ann_edits("{append_gloria};wait 600", "\n", () => { _ = cut_to(0) }).exit_code == 1
    write_file("shared/choir.txt", read_draft(anns_drafts()[0]))

    ann = edit_as("ann", "report;wait 60", "discard\n")
    expect ann.stderr.starts_with("{offered}, from a moment ago.\n  added Gloria\n")
    expect ann.exit_code == 0 and ann.stdout == "written"
    expect shared().starts_with("{namesakes}\ntitle: Gloria\nid: ")
      and shared().count("title:") == 5
  })
}
