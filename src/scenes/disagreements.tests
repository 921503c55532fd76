// Two librarians change the same thing, or each put the pieces in a new order.
import tasks
import server/scenarios { CommandResult, start_command }
import ../main { with_choir }
import ./helpers {
  ann_edits, ann_is_interrupted, ann_resumes, ben_saves, command, edit_as, insisting, offered,
  shared,
}
import ./samples { ann_sorts, ave, ben_sorts, locus, mass, original }

test "a disagreement goes back, and the file waits until it's settled" with scenarios {
  with_choir(original, () => {
    ann = ann_edits(insisting("Bird>Byrd;Locus>Os"), "what?\ne\n", () => {
      ben_saves("Bird>W. Byrd")
      _ = tasks.sleep(15m)
      expect shared() == original.replace("Bird", "W. Byrd")
      ben_saves("Bruckner>A. Bruckner")
    })

    expect ann == CommandResult {
      stderr: """
        Nothing is saved yet. Someone else's save disagrees with yours about:
          Ave verum
        Both versions are in your draft, at the lines that begin with <<<.
        {"[e]dit the draft, keep it for [l]ater? [e] \n".repeat(2)}Saved.
          changed Os iste (title)
          changed Ave verum (composer)

        """,
    }

    expect shared()
      == "title: Os iste\ncomposer: A. Bruckner\nid: b\n\n{ave.replace("Bird", "Byrd")}"
  })
}

test "editing a piece that someone deleted is the librarian's decision" with scenarios {
  with_choir(original, () => {
    insists = each(true, false)
    ann = ann_edits(
      insisting("Bird>Byrd"),
      if insists { "\n" } else { "" },
      () => ben_saves("{ave}>"),
    )
    expect ann.exit_code == if insists { 0 } else { 1 }
    expect shared() == if insists { original.replace("Bird", "Byrd") } else { "{locus}" }
  })
}

test "two different sorts are a question, and the fields merge either way" with scenarios {
  with_choir("{original}\n{mass}", () => {
    answer = each("y", "t")
    ann = ann_edits("{ann_sorts};Bird>Byrd;wait 600", "{answer}\n", () => ben_saves(ben_sorts))
    expect ann.stderr.contains("  yours has  Ave verum\n  theirs has Mass\n")
    expected = if answer == "y" { "{ave}\n{locus}\n{mass}" } else { "{mass}\n{locus}\n{ave}" }
    expect shared() == expected.replace("Bird", "Byrd")
  })
}

test "the order that was chosen is kept through a disagreement" with scenarios {
  with_choir("{original}\n{mass}", () => {
    answer = each("y", "t")
    ann = ann_edits(insisting("{ann_sorts};Bird>Byrd"), "{answer}\ne\n", () => {
      ben_saves("{ben_sorts};Bird>W. Byrd")
    })

    expect ann.exit_code == 0 and ann.stderr.contains("Both versions are in your draft")
    expected = if answer == "y" { "{ave}\n{locus}\n{mass}" } else { "{mass}\n{locus}\n{ave}" }
    expect shared() == expected.replace("Bird", "Byrd")
  })
}

test "an open question about the order blocks nobody, and is asked again after a new sort"
    with scenarios {
  with_choir("{original}\n{mass}", () => {
    ann = start_command(command("ann", "{ann_sorts};wait 600"))
    _ = tasks.sleep(1m)
    ben_saves(ben_sorts)
    _ = tasks.sleep(1h)
    ben_saves("{locus}>;{ave}>{ave}\n{locus}")

    ann.type_text("y\nl\n")
    expect ann.wait_for_exit(1m) == 1 and ann.stderr().count("Whose order") == 2
    expect shared() == "{mass}\n{ave}\n{locus}"
    expect edit_as("ann", "wait 60", "l\n").stderr.starts_with(offered)
  })
}

test "a disagreement that was put off is offered back once" with scenarios {
  with_choir(original, () => {
    expect ann_edits("Bird>Byrd;wait 600", "l\n", () => ben_saves("Bird>W. Byrd")).exit_code == 1
    ann = edit_as("ann", "keep mine", "e\n")
    expect ann.exit_code == 0 and ann.stderr.count(offered) == 1
    expect shared() == original.replace("Bird", "Byrd")
  })
}

test "whatever fails during a disagreement, neither librarian's work is lost" with scenarios {
  set_time_limit(120s)
  with_choir(original, () => {
    ann_is_interrupted("Bird>Byrd;Locus>Os")
    ben_saves("Bird>W. Byrd;Bruckner>A. Bruckner")
    bens = shared()
    _ = simulate(() => edit_as("ann", "", "s\n"))
    expect shared() == bens

    expect edit_as("ann", "wait 60;keep mine", "e\n".repeat(4)).exit_code == 0
    expect shared() == bens.replace("W. Byrd", "Byrd").replace("Locus", "Os")
  })
}

test "a save that lands at any point of someone's disagreement isn't undone" with scenarios {
  set_time_limit(120s)
  with_choir(original, () => {
    ann_is_interrupted("Bird>Byrd")
    ben_saves("Bird>W. Byrd")
    ann = ann_resumes("keep mine", "s\ne\n", () => ben_saves("Locus>Os")) else return
    expect ann.exit_code == 0
    expect shared() == original.replace("Bird", "Byrd").replace("Locus", "Os")
  })
}
