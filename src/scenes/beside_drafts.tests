// Other files in a draft's folder: the editor's own, and work that was saved under another name.
import io
import tasks
import server/scenarios { CommandResult, read_file, start_command, write_file }
import ../main { with_choir }
import ./helpers {
  ann_edits, ann_is_interrupted, anns_drafts, ben_saves, command, desk, draft_path, edit_as,
  offered, on_disk, save_in_window, shared, state_folder,
}
import ./samples { namesakes, original }

type Stage = opened | unchanged | saved | disputed

// Returns the name of a draft of Ann's that has got this far.
fn draft_at(stage: Stage) -> Text {
  ann_is_interrupted(if stage is :saved | :disputed { "Bird>Byrd" } else { "" })
  name = anns_drafts()[0]
  if stage is :opened { return name }

  if stage is :unchanged { save_in_window(name, "title: >Title: ") }
  if stage is :disputed { ben_saves("Bird>W. Byrd") }
  expect edit_as("ann", "wait 60;keep mine", "s\ne\n").exit_code == 0
  expect read_file("{state_folder}/{name}/handed_in") is not none
  name
}

// Saves a file in the folder of Ann's only draft, and returns its path.
fn save_beside_draft(name: Str) -> Text {
  path = "{state_folder}/{anns_drafts()[0]}/{name}"
  write_file(path, "my work")
  path
}

// How a run ends, after Ann has saved something beside its draft.
table Sequel      | script: Str                 | answers: Str | next_answers: Str | exit_code: Int {
  nothing_changed | "wait 600"                  | ""           | ""                | 0
  saved           | "wait 600;Bird>Byrd"        | ""           | ""                | 0
  editor_failed   | "wait 600;exit 1"           | ""           | ""                | 2
  discarded       | "wait 600;Bird>Byrd;exit 1" | "l\n"        | "discard\n"       | 1
  disputed        | "wait 600;Locus>Hic"        | "l\n"        | "discard\n"       | 1
}

test "an untouched draft is only offered if the editor rescued something" with scenarios {
  with_choir(original, () => {
    script = each("", "swap")
    ann_is_interrupted(script)
    expect edit_as("ann", "wait 60").stderr.contains("repertoire.txt.swp") == (script == "swap")
  })
}

test "a draft that the editor had moved to its usual backup is offered back" with scenarios {
  with_choir(original, () => {
    ann_is_interrupted("Bird>Byrd;back up")
    expect edit_as("ann", "wait 60", "s\n").stderr.starts_with(offered)
    expect shared() == original.replace("Bird", "Byrd")
  })
}

test "a draft that the editor had moved elsewhere is named, and can be put back" with scenarios {
  with_choir(original, () => {
    ann_is_interrupted("Bird>Byrd;hide")
    draft = draft_path(anns_drafts()[0])
    expect edit_as("ann", "wait 60").stderr.contains("  {draft}.old\n")

    on_disk(() => io.rename("{draft}.old", draft))
    expect edit_as("ann", "wait 60", "s\n").stderr.starts_with(offered)
    expect shared() == original.replace("Bird", "Byrd")
  })
}

test "a late save isn't forgotten if its editor is interrupted while it has the copy aside"
    with scenarios {
  with_choir(original, () => {
    expect edit_as("ann", "Bird>Byrd").exit_code == 0
    name = anns_drafts()[0]
    save_in_window(name, "Locus>Os")
    draft = draft_path(name)
    on_disk(() => io.rename(draft, "{draft}.old"))

    scenarios.move_clock(24h * 31)
    expect edit_as("ann", "wait 60").stderr.contains("  {draft}.old\n")
    expect read_file("{draft}.old") is some(text) and text.contains("Os iste")
  })
}

test "a copy that was moved aside is named, though it's older than the draft's last save"
    with scenarios {
  with_choir(original, () => {
    draft = draft_path(draft_at(:saved))
    on_disk(() => io.rename(draft, "{draft}.old"))
    expect edit_as("ann", "wait 60").stderr.contains("  {draft}.old\n")
  })
}

test "wherever an editor leaves new work, and however far the draft had got, it's named and kept"
    with scenarios {
  with_choir(original, () => {
    draft = draft_path(draft_at(each(Stage.all)))
    _ = tasks.sleep(1m)
    rescue = "{draft}" + each(".swp", ".old")
    write_file(rescue, "new work")
    if each(true, false) { on_disk(() => io.remove(draft)) }

    scenarios.move_clock(24h * each(0, 31))
    expect edit_as("ann", "wait 60", "l\n").stderr.contains(" {rescue}\n")
    expect read_file(rescue) == "new work"
  })
}

test "an editor's own files aren't named after a save, and go with the draft" with scenarios {
  with_choir(original, () => {
    ann = ann_edits("wait 600;Bird>Byrd", "", () => {
      for name in ["repertoire.txt~", ".repertoire.txt.un~"] { _ = save_beside_draft(name) }
    })

    expect ann == CommandResult { stderr: "Saved.\n  changed Ave verum (composer)\n" }
    name = anns_drafts()[0]
    scenarios.move_clock(24h * 31)
    expect edit_as("ann", "wait 60") == CommandResult { stderr: "No changes to save.\n" }
    expect not anns_drafts().has(name)
  })
}

test "work that was saved under another name is named on each run, until it's removed"
    with scenarios {
  with_choir(original, () => {
    first = ann_edits("wait 600", "", () => { _ = save_beside_draft("choir.txt") })
    path: Path = "{state_folder}/{anns_drafts()[0]}/choir.txt"
    named = CommandResult {
      stderr: """
        You saved this beside a draft. It isn't shared, and is kept until you remove it:
          {path}
        No changes to save.

        """,
    }

    expect first == named
    for days in [0, 40, 40] {
      scenarios.move_clock(24h * days)
      expect edit_as("ann", "wait 60") == named and read_file("{path}") == "my work"
    }

    on_disk(() => io.remove(path))
    expect edit_as("ann", "wait 60") == CommandResult { stderr: "No changes to save.\n" }
  })
}

test "whatever it's called, and whatever becomes of the draft, work beside it is named and kept"
    with scenarios {
  with_choir(original, () => {
    name = each("choir.txt", "repertoire.txt.new", "repertoire2.txt", ".choir", "choir.save", "old")
    sequel = each(Sequel.all)
    first = ann_edits(sequel.script, sequel.answers, () => {
      _ = save_beside_draft(name)
      _ = save_beside_draft("{name}~")
      ben_saves("Locus>Os")
      if sequel is :editor_failed {
        on_disk(() => io.remove("{state_folder}/{anns_drafts()[0]}/{name}~"))
      }
    })

    path = first.stderr.words().first_where(word => word.ends_with("/{name}"))
      else panic("it isn't named")
    expect first.exit_code == sequel.exit_code
    expect edit_as("ann", "wait 60", sequel.next_answers).stderr.contains("  {path}\n")

    for _ in 0..2 {
      scenarios.move_clock(24h * 40)
      ann = edit_as("ann", "wait 60")
      expect ann.exit_code == 0 and ann.stderr.lines()[1..] == ["  {path}", "No changes to save."]
      expect read_file(path) == "my work" and read_file("{path}~") is none
    }
  })
}

test "work beside a draft is named whichever file is opened, and while the draft is in use"
    with scenarios {
  with_choir(original, () => {
    write_file("shared/youth.txt", original)
    ann = start_command(command("ann", ""))
    _ = tasks.sleep(1m)
    paths = List.filled_by(12, at => save_beside_draft("part {at}"))
    file = each("shared/choir.txt", "shared/youth.txt", "shared/missing.txt")
    other = edit_as("ann", "wait 60", file: file)

    // The editor had returned at once, so its window was still open.
    ann.type_text("\n")
    expect ann.wait_for_exit(1m) == 0
    expect paths.all(
      path => other.stderr.contains("{path}\n") and ann.stderr().count("{path}\n") == 1
    )
  })
}

test "whatever fails while a draft is discarded, the work beside it stays" with scenarios {
  set_time_limit(120s)
  with_choir(original, () => {
    ann_is_interrupted("Bird>Byrd")
    path = save_beside_draft("choir.txt")
    _ = simulate(() => edit_as("ann", "wait 60", "discard\n"))
    next = edit_as("ann", "wait 60", "discard\n")
    expect next.exit_code == 0 and not next.stderr.contains("Skipped")
    expect next.stderr.contains("  {path}\n") and read_file(path) == "my work"
  })
}

test "a folder beside a draft is kept whole, and the loan commands don't name it" with scenarios {
  with_choir(namesakes, () => {
    ann_is_interrupted("Zadok>Zadok the Priest")
    path = save_beside_draft("scans/alto.txt~")
    for options in ["--loans", "--lend d --to Cy", "--return d --from Cy"] {
      result = desk(options)
      expect result.exit_code == 0 and result.stderr == ""
    }

    named = "  {path.trim_suffix("/alto.txt~")}\n"
    first = edit_as("ann", "wait 60", "discard\n")
    expect first.stderr.contains(named) and first.stderr.contains(offered)
    second = edit_as("ann", "wait 60")
    expect second.stderr.contains(named) and not second.stderr.contains(offered)
    expect read_file(path) == "my work"
  })
}
