// Which file a draft belongs to, after a rename or a change to a link.
import io
import server/scenarios { CommandResult, read_file, write_file }
import ../main { with_choir }
import ./helpers {
  ann_edits, ann_is_interrupted, ann_puts_off_a_disagreement, anns_drafts, draft_path, edit_as,
  offered, on_disk, point, save_in_window, shared, without_ids,
}
import ./samples { add_gloria, four_pieces, mass, original }

fn rename_choir() {
  on_disk(() => io.rename("shared/choir.txt", "shared/library.txt"))
}

// Whether Ann was offered her correction to choir.txt for this other file.
fn was_offered_for(ann: CommandResult, file: Str) -> Bool {
  ann.stderr.contains("""
    Its file is gone.
      It began from /here/shared/choir.txt
      Editing or saving it makes it a draft of /here/{file}
    Its changes:
      changed Ave verum (composer)
    """)
}

// The ways in which the file can leave its path, and where it ends up.
table Departure       | new_path: Str {
  renamed             | "shared/library.txt"
  folder_renamed      | "moved/choir.txt"
  link_left           | "shared/library.txt"
  broken_link_left    | "shared/library.txt"
  folder_in_its_place | "shared/library.txt"
}

fn depart(how: Departure) {
  if how is not :folder_renamed { rename_choir() }
  match how {
    :renamed => {}
    :folder_renamed => on_disk(() => io.rename("shared", "moved"))
    :link_left => point("shared/choir.txt", "/here/shared/library.txt")
    :broken_link_left => point("shared/choir.txt", "/here/shared/nothing.txt")
    :folder_in_its_place => on_disk(() => io.make_folders("shared/choir.txt"))
  }
}

test "a draft of another file is mentioned, and never merged into this one" with scenarios {
  with_choir(original, () => {
    ann_is_interrupted("Bird>Byrd")
    write_file("shared/youth.txt", original)
    ann = edit_as("ann", "wait 60", "s\n", "shared/youth.txt")
    expect ann.stderr.starts_with("You also have an unfinished draft of ")
    expect read_file("shared/youth.txt") == original
  })
}

test "a draft whose file was copied is only offered for its own" with scenarios {
  with_choir(four_pieces, () => {
    ann_is_interrupted("Bird>Byrd")
    write_file("shared/library.txt", four_pieces)
    ann = edit_as("ann", "wait 60", "s\n", "shared/library.txt")
    expect ann.stderr.starts_with("You also have") and ann.stderr.lines().size == 2
    expect read_file("shared/library.txt") == four_pieces
    expect edit_as("ann", "wait 60").stderr.starts_with(offered)
  })
}

test "a save goes to the file that the draft began from, wherever the link leads now"
    with scenarios {
  with_choir(four_pieces, () => {
    write_file("shared/other.txt", mass)
    point("current.txt", "/here/shared/choir.txt")
    ann = ann_edits("{add_gloria};wait 600", "", file: "current.txt", () => {
      point("current.txt", "/here/shared/other.txt")
    })

    expect ann.exit_code == 0 and shared().starts_with("{four_pieces}\ntitle: Gloria\n")
    expect read_file("shared/other.txt") == mass
    on_disk(() => {
      expect io.real_path("current.txt") == "/here/shared/other.txt"
    })
  })
}

test "whichever name on the way to the file comes to lead elsewhere, no other file gets the save"
    with scenarios {
  with_choir(four_pieces, () => {
    write_file("youth/choir.txt", four_pieces)
    point("season", "/here/shared")
    point("latest.txt", "/here/season/choir.txt")
    point("current.txt", "/here/latest.txt")

    name: Path = each("current.txt", "latest.txt", "season", "shared", "shared/choir.txt")
    is_link = not name.display().starts_with("shared")
    ann = ann_edits("{add_gloria};wait 600", "", file: "current.txt", () => {
      on_disk(() => io.rename(name, "aside"))
      point(
        name,
        if name.display().ends_with(".txt") { "/here/youth/choir.txt" } else { "/here/youth" },
      )
    })

    expect read_file("youth/choir.txt") == four_pieces
    expect ann.exit_code == if is_link { 0 } else { 1 }

    on_disk(() => {
      io.remove(name)
      io.rename("aside", name)
    })

    expect edit_as("ann", "wait 60", "s\n", "current.txt").stderr.starts_with(offered)
      == not is_link
    expect without_ids(shared()) == without_ids("{four_pieces}\ntitle: Gloria")
  })
}

test "a draft whose file was renamed is offered for the new name, and Enter keeps it"
    with scenarios {
  with_choir(four_pieces, () => {
    ann_is_interrupted("Bird>Byrd")
    draft = draft_path(anns_drafts()[0]).display()
    rename_choir()

    missing = edit_as("ann", "")
    expect missing.exit_code == 2 and missing.stderr.contains("no such file or folder")
    expect missing.stderr.contains(draft)

    expect was_offered_for(
      edit_as("ann", "wait 60", "\n", "shared/library.txt"),
      "shared/library.txt",
    )
    expect read_file("shared/library.txt") == four_pieces

    expect was_offered_for(edit_as("ann", "", "s\n", "shared/library.txt"), "shared/library.txt")
    expect read_file("shared/library.txt") == four_pieces.replace("Bird", "Byrd")
    expect read_file("shared/choir.txt") is none
    expect edit_as("ann", "wait 60", file: "shared/library.txt")
      == CommandResult { stderr: "No changes to save.\n" }
  })
}

test "however its file went, a draft only becomes another file's if the librarian chooses that"
    with scenarios {
  with_choir(four_pieces, () => {
    ann_is_interrupted("Bird>Byrd")
    how = each(Departure.all)
    depart(how)

    answer = each("", "\n", "l\n", "e\n", "s\n", "discard\n")
    expect was_offered_for(edit_as("ann", "exit 1", answer, how.new_path), how.new_path)
    expect read_file(how.new_path)
      == if answer == "s\n" { four_pieces.replace("Bird", "Byrd") } else { "{four_pieces}" }

    // With a file at the old path again, it shows whose draft this is now.
    on_disk(() => io.remove("shared/choir.txt"))
    write_file("shared/choir.txt", four_pieces)
    expect edit_as("ann", "wait 60").stderr.contains(offered) == ["", "\n", "l\n"].has(answer)
    expect edit_as("ann", "wait 60", file: how.new_path).stderr.contains(offered)
      == (answer == "e\n")
  })
}

test "a draft whose file is gone isn't done with just because another file has its changes"
    with scenarios {
  with_choir(four_pieces, () => {
    ann_is_interrupted("Bird>Byrd")
    rename_choir()
    write_file("shared/youth.txt", four_pieces.replace("Bird", "Byrd"))
    expect was_offered_for(edit_as("ann", "wait 60", "\n", "shared/youth.txt"), "shared/youth.txt")
    expect was_offered_for(
      edit_as("ann", "wait 60", file: "shared/library.txt"),
      "shared/library.txt",
    )
  })
}

test "a draft can't become that of a file that isn't a repertoire" with scenarios {
  with_choir(four_pieces, () => {
    ann_is_interrupted("Bird>Byrd")
    rename_choir()
    write_file("shared/minutes.txt", "scribble")
    expect edit_as("ann", "", "s\n", "shared/minutes.txt").exit_code == 2
    expect was_offered_for(
      edit_as("ann", "wait 60", file: "shared/library.txt"),
      "shared/library.txt",
    )
  })
}

test "an undo still waits behind its disagreements after the file is renamed" with scenarios {
  with_choir(four_pieces, () => {
    save_in_window(ann_puts_off_a_disagreement("Handel>Haydn"), "Haydn>Handel")
    rename_choir()
    ann = edit_as("ann", "keep theirs", "e\ns\n", "shared/library.txt")
    expect ann.exit_code == 0 and ann.stderr.count("Its file is gone.") == 2
    expect read_file("shared/library.txt") == four_pieces.replace("Bird", "William Byrd")
  })
}

test "a missing file's draft is named however the file is, and no other file's is" with scenarios {
  with_choir(four_pieces, () => {
    point("current.txt", each("shared/choir.txt", "/here/shared/choir.txt"))
    point("season", "shared")
    ann_is_interrupted("Bird>Byrd")
    draft = draft_path(anns_drafts()[0]).display()
    depart(each(:renamed, :folder_renamed, :broken_link_left))

    path = each(
      "./shared/choir.txt",
      "/here/shared/choir.txt",
      "current.txt",
      "season/choir.txt",
      "choir.txt",
    )
    ann = edit_as("ann", "", file: path)
    expect ann.exit_code == 2 and ann.stderr.contains(draft) == (path != "choir.txt")
  })
}
