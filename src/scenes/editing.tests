// One edit from start to finish: the editor, mistakes, the lock, and changes made by hand.
import tasks
import server/scenarios { CommandResult, read_file, run_command, start_command, write_file }
import ../main { with_choir }
import ./helpers {
  ann_edits, anns_drafts, ben_saves, command, edit_as, edit_by_hand, expect_merged, hold_lock,
  insisting, save_in_window, shared, without_ids,
}
import ./samples { Edit, namesakes, new_piece, original }

test "an editor left open over dinner blocks nobody, and both saves are kept" with scenarios {
  with_choir(original, () => {
    ann = ann_edits("id: a>borrowed: Cy\nid: a;wait 7200", "", () => {
      began = Clock.monotonic()
      expect edit_as("ben", "Bird>Byrd").exit_code == 0
      expect Clock.monotonic() - began < 1s
      expect shared() == original.replace("Bird", "Byrd")
    })

    expect ann == CommandResult { stderr: "Saved.\n  changed Ave verum (borrowed)\n" }
    expect shared() == original.replace("Bird", "Byrd\nborrowed: Cy")
  })
}

test "a missing file is only created on request" with scenarios {
  with_choir(original, () => {
    line = command("ann", "away.>away.\ntitle: A\nid: a", "shared/new.txt")
    expect run_command(line).exit_code == 2
    expect read_file("shared/new.txt") is none
    expect run_command("{line} --create").exit_code == 0
    expect read_file("shared/new.txt") == "title: A\nid: a\n"
  })
}

test "an editor that fails doesn't save anything unasked" with scenarios {
  with_choir(original, () => {
    expect edit_as("ann", "exit 1") == CommandResult {
      exit_code: 2,
      stderr: "repertoire: Your editor (vi) exited with code 1.\n",
    }

    expect edit_as("ben", "Bird>Byrd;exit 1").exit_code == 1 and shared() == original
    expect edit_as("cy", "Bird>Byrd;exit 1", "s\n").exit_code == 0
    expect shared() == original.replace("Bird", "Byrd")
  })
}

test "an editor that returns at once is waited for, and blocks nobody" with scenarios {
  with_choir(original, () => {
    ann = start_command(command("ann", ""))
    _ = tasks.sleep(1h)
    expect ann.stderr().starts_with("Your editor returned at once.")
    ben_saves("Locus>Os")

    save_in_window(anns_drafts()[0], "Bird>Byrd")
    ann.type_text("\n")
    expect ann.wait_for_exit(1m) == 0
    expect shared() == original.replace("Bird", "Byrd").replace("Locus", "Os")
  })
}

test "only an editor that returns within three seconds is waited for" with scenarios {
  with_choir(original, () => {
    expect edit_as("ann", "wait 2").stderr.starts_with("Your editor returned at once.")
    expect edit_as("ann", "wait 4") == CommandResult { stderr: "No changes to save.\n" }
  })
}

test "a mistake goes back to the editor with its line number" with scenarios {
  with_choir(original, () => {
    ann = edit_as("ann", "by Byrd>composer: Byrd;composer: Bird>by Byrd", "e\n")
    expect ann.stderr.starts_with("Line 11 of your draft: expected `field: value`.")
    expect ann.exit_code == 0 and shared() == original.replace("Bird", "Byrd")
  })
}

test "a bare link or time is sent back, and a field that holds one is saved as it was typed"
    with scenarios {
  with_choir(namesakes, () => {
    line = each("https://cpdl.org/Zadok", "Sung at 10:30")
    ann = edit_as("ann", "id: d>{line}\nid: d")
    expect ann.stderr.starts_with("Line 14 of your draft: expected `field: value`.")
    expect ann.exit_code == 1 and shared() == namesakes

    fields = "link: https://cpdl.org/Zadok\nrehearsal: 19:30\n"
    expect edit_as("ann", "{line}>{fields}copies:40\nMaße: A4", "e\n").exit_code == 0
    expect shared() == namesakes.replace("id: d", "{fields}copies: 40\nmaße: A4\nid: d")
  })
}

test "a file that has a link with a space in it still opens" with scenarios {
  with_choir(namesakes, () => {
    edit_by_hand("id: d>https: //cpdl.org/Zadok\nsung at 10: 30\nid: d")
    before = shared()
    expect edit_as("ann", "Byrd>W. Byrd").exit_code == 0
    expect shared() == before.replace("Byrd", "W. Byrd")
  })
}

test "a title in the shared file can't control the terminal" with scenarios {
  with_choir(original.replace("verum", "\u{1b}[8mverum"), () => {
    ann = run_command(command("ann", "Bird>Byrd"), has_terminal: true)
    printed = ann.stdout + ann.stderr
    expect printed.contains("verum (composer)") and not printed.contains("\u{1b}")
  })
}

test "a shared file that someone damaged is left alone" with scenarios {
  with_choir(original, () => {
    ann = ann_edits("Bird>Byrd;wait 600", "", () => write_file("shared/choir.txt", "scribble"))
    expect ann.exit_code == 1 and ann.stderr.starts_with("Couldn't save. Line 1 of ")
    expect edit_as("ben", "").exit_code == 2 and shared() == "scribble"
  })
}

test "opening the file only rewrites it if a piece has no id" with scenarios {
  with_choir(original, () => {
    untidy = original.replace("title: ", "Title:")
    write_file("shared/choir.txt", untidy)
    expect edit_as("ann", "wait 60").exit_code == 0 and shared() == untidy

    write_file("shared/choir.txt", "{untidy}\n{new_piece}")
    expect edit_as("ann", "wait 60") == CommandResult { stderr: "No changes to save.\n" }
    expect shared().starts_with("{original}\n{new_piece}id: ")
  })
}

test "a piece that was typed by hand keeps its identity when it's corrected by hand"
    with scenarios {
  with_choir("title: Mass\ncomposer: Hayden\n", () => {
    ann = ann_edits("Mass>Mass in G;wait 600", "", () => edit_by_hand("Hayden>Haydn"))
    expect ann == CommandResult { stderr: "Saved.\n  changed Mass in G (title)\n" }
    expect without_ids(shared()) == "title: Mass in G\ncomposer: Haydn"
  })
}

test "any edit by hand merges with any other, however the piece got into the draft" with scenarios {
  with_choir(original, () => {
    (anns, by_hand) = (each(Edit.all), each(Edit.all))
    typed = "id: a>id: a\n\n{new_piece}"
    ann = if each(true, false) {
      edit_by_hand("Bird>Byrd")
      edit_by_hand(typed)
      ann_edits("{anns.step};wait 600", "", () => edit_by_hand(by_hand.step))
    } else {
      // Ann first sees the piece in her draft of disagreements.
      ann_edits("{insisting("Bird>Byrd")};{anns.step}", "e\n", () => {
        edit_by_hand("Bird>W. Byrd")
        edit_by_hand(typed)
        _ = tasks.sleep(15m)
        edit_by_hand("W. Byrd>Byrd")
        edit_by_hand(by_hand.step)
      })
    }

    expect_merged("{original.replace("Bird", "Byrd")}\n{new_piece}", anns, by_hand, ann)
  })
}

test "librarians who save at the same moment all get their changes in" with scenarios {
  set_time_limit(120s)
  with_choir(original, () => {
    edits = [("ann", "Bird>Byrd"), ("ben", "Locus>Os"), ("cy", "verum>Maria")]
    results = simulate(only: [], () => tasks.map(edits, ((name, script)) => edit_as(name, script)))
    expect results.all(result => result.exit_code == 0)
    expect shared()
      == original.replace("Bird", "Byrd").replace("Locus", "Os").replace("verum", "Maria")
  })
}

test "a save waits 30 seconds for the lock, and can then be tried again" with scenarios {
  with_choir(original, () => {
    (_, ann) = tasks.all(
      () => hold_lock(1h),
      () => {
        _ = tasks.sleep(1s)
        process = start_command(command("ann", "Bird>Byrd"))
        _ = tasks.sleep(29s)
        expect process.stderr() == ""
        _ = tasks.sleep(2s)
        expect process.stderr().starts_with("Couldn't save. ") and shared() == original
        process
      },
    )

    ann.type_text("\n")
    expect ann.wait_for_exit(1m) == 0 and shared() == original.replace("Bird", "Byrd")
  })
}
