// What's saved later in an editor's window that stayed open, such as an undo.
import tasks
import server/scenarios { CommandResult, start_command }
import ../main { with_choir }
import ./helpers {
  ann_edits, ann_is_interrupted, ann_puts_off_a_disagreement, ann_resumes, anns_drafts, ben_saves,
  command, edit_as, hold_lock, offered, save_in_window, shared,
}
import ./samples { four_pieces, lamb, new_piece, original, zadok }

// Each kind of change that Ann could regret, with how she takes it back.
const regrets: List<(Text, Text)> = [
  ("\n{zadok}>", "{lamb}>{lamb}\n{zadok}"),
  ("{zadok}>{zadok}\n{new_piece}", "drop SATB"),
  ("Handel>Haydn", "Haydn>Handel"),
  ("id: d>shelf: 1\nid: d", "shelf: 1\n>"),
  ("{lamb}\n{zadok}>{zadok}\n{lamb}", "{zadok}\n{lamb}>{lamb}\n{zadok}"),
]

test "a save after the program has ended is offered, and brings only what's new" with scenarios {
  with_choir(original, () => {
    expect edit_as("ann", "Bird>Byrd;id: a>id: a\n\ntitle: Mass").exit_code == 0
    ben_saves("Byrd>William Byrd;title: Mass>title: Mass in G")
    before = shared()

    save_in_window(anns_drafts()[0], "Locus>Os")
    expect edit_as("ann", "", "s\n").stderr.starts_with(offered)
    expect shared() == before.replace("Locus", "Os")
  })
}

test "what an open window saves at any point of a save is in the file or offered back"
    with scenarios {
  set_time_limit(120s)
  run_as_written()  // The shorter tests run the same code on damaged files.
  with_choir(original, () => {
    ann_is_interrupted("Bird>Byrd")
    name = anns_drafts()[0]

    // The draft then saves quietly, has a disagreement, or turns out to be shared already.
    ben_saves(each("wait 60", "Bird>W. Byrd", "Bird>Byrd"))
    _ = ann_resumes("wait 60;keep mine", "s\ne\n", () => save_in_window(name, "Locus>Os"))
      else return

    expect edit_as("ann", "wait 60", "s\n").exit_code == 0
    expect shared() == original.replace("Bird", "Byrd").replace("Locus", "Os")
  })
}

test "what an open window saves during the wait for the lock is offered back" with scenarios {
  with_choir(original, () => {
    (_, ann) = tasks.all(
      () => hold_lock(20s),
      () => {
        _ = tasks.sleep(1s)
        process = start_command(command("ann", "Bird>Byrd"))
        _ = tasks.sleep(10s)
        save_in_window(anns_drafts()[0], "Locus>Os")
        process
      },
    )

    expect ann.wait_for_exit(1m) == 0 and shared() == original.replace("Bird", "Byrd")
    expect edit_as("ann", "wait 60", "s\n").stderr.starts_with(offered)
    expect shared() == original.replace("Bird", "Byrd").replace("Locus", "Os")
  })
}

test "an undo in the old window is offered once the disagreement is settled" with scenarios {
  with_choir(four_pieces, () => {
    save_in_window(ann_puts_off_a_disagreement("\n{zadok}>"), "{lamb}>{lamb}\n{zadok}")
    ann = edit_as("ann", "keep theirs", "e\ns\n")
    expect ann.exit_code == 0 and ann.stderr.contains(" ago.\n  added Zadok\n")
    expect shared() == four_pieces.replace("Bird", "William Byrd")
  })
}

test "a save in the old window is offered once the disagreement is discarded" with scenarios {
  with_choir(four_pieces, () => {
    save_in_window(ann_puts_off_a_disagreement("\n{zadok}>"), "id: c>shelf: 3\nid: c")
    ann = edit_as("ann", "", "discard\ns\n")
    expect ann.exit_code == 0 and ann.stderr.contains(" ago.\n  changed The Lamb (shelf)\n")
    expect shared()
      == four_pieces.replace("Bird", "William Byrd").replace("id: c", "shelf: 3\nid: c")
  })
}

test "any undo outlasts the disagreements, however many rounds they take and however they end"
    with scenarios {
  set_time_limit(120s)
  with_choir(four_pieces, () => {
    (change, undo) = each(regrets)
    var window = ann_puts_off_a_disagreement(change)
    if each(false, true) {
      // After a second round, Ann has two old windows.
      second = anns_drafts().first_where(name => name != window) else panic("there are two")
      window = each(window, second)
      ben_saves("William Byrd>W. Byrd")
      expect edit_as("ann", "keep mine", "e\nl\n").exit_code == 1
    }

    bens = shared()
    save_in_window(window, undo)
    scenarios.move_clock(24h * 40)
    expect edit_as("ann", "wait 60", "l\n").stderr.count(offered) == 1

    ending = each("edit", "discard")
    ann = edit_as("ann", "wait 60;keep theirs", "{ending}\ns\n")
    expect ann.stderr.count(offered) == if ending == "edit" { 2 } else { 1 }
    expect shared() == bens
    expect edit_as("ann", "wait 60") == CommandResult { stderr: "No changes to save.\n" }
  })
}

test "an undo waits while the disagreements are open in another terminal" with scenarios {
  with_choir(four_pieces, () => {
    window = ann_puts_off_a_disagreement("Handel>Haydn")
    _ = ann_edits("wait 600;keep theirs", "e\nl\n", () => {
      save_in_window(window, "Haydn>Handel")
      expect not edit_as("ann", "wait 60").stderr.contains(offered)
    })

    expect edit_as("ann", "wait 60", "s\n").stderr.starts_with(offered)
    expect shared() == four_pieces.replace("Bird", "William Byrd")
  })
}

test "the old window's draft isn't cleared away while its disagreements are unsettled"
    with scenarios {
  with_choir(four_pieces, () => {
    window = ann_puts_off_a_disagreement("Handel>Haydn")
    scenarios.move_clock(24h * 40)
    expect edit_as("ann", "wait 60", "l\n").exit_code == 0 and anns_drafts().has(window)
  })
}

test "whatever fails in a save, an undo in the window afterward isn't lost" with scenarios {
  set_time_limit(120s)
  with_choir(four_pieces, () => {
    (change, undo) = regrets[0]
    ann_is_interrupted(change)
    window = anns_drafts()[0]
    _ = simulate(() => edit_as("ann", "wait 60", "s\n"))

    save_in_window(window, undo)
    expect edit_as("ann", "wait 60", "s\n").exit_code == 0
    expect shared() == four_pieces
  })
}

test "whatever fails as a disagreement is written out, an undo afterward isn't lost"
    with scenarios {
  set_time_limit(120s)
  with_choir(four_pieces, () => {
    ann_is_interrupted("Handel>Haydn;Bird>Byrd")
    window = anns_drafts()[0]
    ben_saves("Bird>William Byrd")
    _ = simulate(() => edit_as("ann", "", "s\n"))

    save_in_window(window, "Haydn>Handel")
    expect edit_as("ann", "wait 60;keep theirs", "e\n".repeat(4)).exit_code == 0
    expect shared() == four_pieces.replace("Bird", "William Byrd")
  })
}

test "if a save is said to have failed, an undo in the same run isn't lost" with scenarios {
  set_time_limit(120s)
  with_choir(four_pieces, () => {
    ann_is_interrupted("Handel>Haydn")
    ann = simulate(() => edit_as("ann", "if Haydn;Haydn>Handel;report", "s\ne\n"))
    expect edit_as("ann", "wait 60", "s\n").exit_code == 0
    if ann.stdout == "written" { expect shared() == four_pieces }
  })
}
