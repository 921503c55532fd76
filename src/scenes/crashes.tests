// Saves that are cut off by a kill, a failing disk or a power cut.
import io
import tasks
import server/scenarios { CommandResult, start_command }
import ../main { with_choir }
import ./fake_editor { edited }
import ./helpers {
  ann_is_interrupted, anns_drafts, ben_saves, command, draft_path, edit_as, offered, on_disk,
  shared,
}
import ./samples { original }

// The same as `save_in_window`, for an editor that doesn't sync.
fn save_unsynced(name: Str, step: Str) {
  path = draft_path(name)
  on_disk(() => io.save(path, edited(io.read_text(path), step), durable: false))
}

test "whatever fails, what the editor saved gets into the file, and only once" with scenarios {
  set_time_limit(120s)
  with_choir(original, () => {
    ann = simulate(() => edit_as("ann", "id: a>shelf: 4\nid: a\n\ntitle: Mass;report"))
    is_complete = shared().contains("Mass")
    expect is_complete or (shared() == original and ann.exit_code != 0)

    ben_saves("Locus>Os")
    next = edit_as("ann", "wait 60", "s\n")
    expect next.exit_code == 0 and not next.stderr.contains("Skipped")
    untouched = original.replace("Locus", "Os")
    if ann.stdout == "written" or shared() != untouched {
      (older, _) = shared().cut_text("\ntitle: Mass\nid: ")
      expect older == untouched.replace("id: a", "shelf: 4\nid: a")
        and shared().count("title:") == 3
    }
  })
}

test "whatever fails as the editor saves by way of a backup, its earlier save can be shared"
    with scenarios {
  set_time_limit(120s)
  with_choir(original, () => {
    ann = simulate(() => edit_as("ann", "Bird>Byrd;report;back up;rewrite"))
    expect edit_as("ann", "wait 60", "s\n").exit_code == 0
    if ann.stdout == "written" { expect shared() == original.replace("Bird", "Byrd") }
  })
}

test "wherever an editor fails in such a save, the same run can go on" with scenarios {
  with_choir(original, () => {
    script = "if Bird;Bird>Byrd;{each("back up", "back up;rewrite")};exit 1"
    expect edit_as("ann", script, each("s\n", "e\ns\n")).exit_code == 0
    expect shared() == original.replace("Bird", "Byrd")
  })
}

test "a power cut after the editor exits loses nothing, though the editor didn't sync"
    with scenarios {
  with_choir(original, () => {
    // The first stops at a question before the save, and the second at one in it.
    script = each("Bird>Byrd;exit 1", "Bird>Byrd;Locus>Locus\nhalf typed")
    ann = start_command(command("ann", "no sync;{script}"))
    _ = tasks.sleep(1s)
    expect ann.stderr().ends_with("? [e] ")
    scenarios.power_loss()

    expect edit_as("ann", "\nhalf typed>;wait 60", "e\n").stderr.starts_with(offered)
    expect shared() == original.replace("Bird", "Byrd")
  })
}

test "a power cut after a window's changes were saved doesn't offer to undo them" with scenarios {
  with_choir(original, () => {
    ann = start_command(command("ann", ""))
    _ = tasks.sleep(1m)
    save_unsynced(anns_drafts()[0], "Bird>Byrd")
    ann.type_text("\n")
    expect ann.wait_for_exit(1m) == 0
    scenarios.power_loss()

    expect edit_as("ann", "wait 60", "s\n") == CommandResult { stderr: "No changes to save.\n" }
    expect shared() == original.replace("Bird", "Byrd")
  })
}

test "a power cut doesn't lose a window's draft that was kept for later" with scenarios {
  with_choir(original, () => {
    ann = start_command(command("ann", ""))
    _ = tasks.sleep(1m)
    save_unsynced(anns_drafts()[0], "Bird>Byrd")
    ann.type_text("l\n")
    expect ann.wait_for_exit(1m) == 1
    scenarios.power_loss()

    expect edit_as("ann", "wait 60", "s\n").stderr.starts_with(offered)
    expect shared() == original.replace("Bird", "Byrd")
  })
}

test "a draft isn't done with while a power cut could still undo its save" with scenarios {
  set_time_limit(120s)
  with_choir(original, () => {
    ann_is_interrupted("Bird>Byrd")
    _ = simulate(() => edit_as("ann", "wait 60", "s\n"))
    expect edit_as("ann", "wait 60", "l\n").exit_code == 0
    scenarios.power_loss()

    expect edit_as("ann", "wait 60", "s\n").exit_code == 0
    expect shared() == original.replace("Bird", "Byrd")
  })
}

test "a saved draft doesn't come back, after a power cut or for its editor's backup"
    with scenarios {
  with_choir(original, () => {
    expect edit_as("ann", "Bird>Byrd;swap").exit_code == 0
    scenarios.power_loss()
    ben_saves("Byrd>Bird")
    expect edit_as("ann", "wait 60") == CommandResult { stderr: "No changes to save.\n" }
  })
}
