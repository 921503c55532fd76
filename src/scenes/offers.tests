// Which unfinished drafts are offered back, and when a draft is discarded or cleared away.
import io
import tasks
import server/scenarios { CommandResult, read_file, run_command, start_command, write_file }
import ../main { with_choir }
import ./helpers {
  ann_edits, ann_is_interrupted, anns_drafts, ben_saves, command, draft_path, edit_as, edit_by_hand,
  listed_in_offer, offered, on_disk, read_draft, save_in_window, shared, state_folder, text_of,
}
import ./samples {
  ann_sorts, ave, ben_sorts, four_pieces, locus, mass, namesakes, new_piece, original,
}

test "after a crash or a closed terminal, the draft is offered back and merged" with scenarios {
  with_choir(original, () => {
    ann_is_interrupted("Bird>Byrd", each(:kill, :hup, :term))
    ben_saves("Ave verum>Ave verum corpus")
    _ = tasks.sleep(3h)

    ann = edit_as("ann", "Locus>Os", "e\n")
    expect ann.stderr.starts_with("{offered}, from 3 hours ago.\n  changed Ave verum (composer)\n")
    expect shared()
      == original.replace("Locus", "Os").replace("verum", "verum corpus").replace("Bird", "Byrd")
    expect not edit_as("ann", "wait 60").stderr.contains(offered)
  })
}

test "a draft that was left with a half-typed line is offered back" with scenarios {
  with_choir(original, () => {
    ann_is_interrupted("Locus>Os;composer: Bird>compos")
    later = edit_as("ann", "wait 60", "l\n")
    expect later.stderr.starts_with("{offered}, from a moment ago.\n  Line 11 of the draft: ")

    expect edit_as("ann", "compos\n>composer: Byrd\n", "e\n").exit_code == 0
    expect shared() == original.replace("Locus", "Os").replace("Bird", "Byrd")
  })
}

test "a draft is offered back however little it changes" with scenarios {
  with_choir(original, () => {
    (before, after) = each(
      ("{original}", "{ave}\n{locus}"),
      ("title: Ave verum\ncomposer: Bird\n", "composer: Bird\ntitle: Ave verum\n"),
      ("composer: Bird\n", ""),
      ("id: a", "shelf:\nid: a"),
      ("\n{ave}", ""),
      ("Bird", "bird"),
    )
    ann_is_interrupted("{before}>{after}")
    expect edit_as("ann", "wait 60", "s\n").stderr.starts_with(offered)
    expect shared() == original.replace(before, after)
  })
}

test "a draft is offered back unless all of it is in the shared file" with scenarios {
  with_choir(original, () => {
    anns = "Bird>Byrd;Locus>Os"
    ann_is_interrupted(anns)
    bens = each("Bird>Byrd", "Bird>W. Byrd;Locus>Os", "{ave}>;Locus>Os", "{anns}")
    ben_saves(bens)
    expect edit_as("ann", "wait 60", "l\n").stderr.starts_with(offered) == (bens != anns)
  })
}

test "a sort that someone else's sort contradicts is offered back" with scenarios {
  with_choir("{original}\n{mass}", () => {
    ann_is_interrupted(ann_sorts)
    ben_saves(ben_sorts)
    expect edit_as("ann", "wait 60", "s\ny\n").stderr.starts_with(offered)
    expect shared() == "{ave}\n{locus}\n{mass}"
  })
}

test "a draft keeps being offered until it's saved or discarded" with scenarios {
  with_choir(original, () => {
    ann_is_interrupted("Bird>Byrd")
    expect edit_as("ann", "wait 60", each("", "l\n", "d\n")).stderr.starts_with(offered)
    answer = each("save", "discard")
    expect edit_as("ann", "wait 60", "{answer}\n").stderr.starts_with(offered)
    expect shared()
      == if answer == "save" { original.replace("Bird", "Byrd") } else { "{original}" }
    expect edit_as("ann", "wait 60") == CommandResult { stderr: "No changes to save.\n" }
  })
}

test "a draft that's open in another terminal isn't offered" with scenarios {
  with_choir(original, () => {
    first = ann_edits("Bird>Byrd;wait 600", "", () => {
      expect edit_as("ann", "Locus>Os").stderr == "Saved.\n  changed Os iste (title)\n"
    })

    expect first.exit_code == 0
      and shared() == original.replace("Bird", "Byrd").replace("Locus", "Os")
  })
}

test "every unfinished draft is offered, and a damaged one is kept and hides no other"
    with scenarios {
  with_choir(original, () => {
    _ = tasks.map(["Bird>Byrd", "Locus>Os", "verum>Maria"], script => ann_is_interrupted(script))
    folder = "{state_folder}/{anns_drafts()[each(0..3)]}"
    text = read_file("{folder}/repertoire.txt")
    base = text_of("{folder}/base")
    write_file("{folder}/base", "scribble")

    ann = edit_as("ann", "wait 60", "s\ns\ns\n")
    expect ann.stderr.count("Skipped the draft in {folder}") == 1
    expect ann.stderr.count("Saved.") == 2 and read_file("{folder}/repertoire.txt") == text

    write_file("{folder}/base", base)
    expect edit_as("ann", "wait 60", "s\n").exit_code == 0
    expect shared()
      == original.replace("Bird", "Byrd").replace("Locus", "Os").replace("verum", "Maria")
  })
}

test "a draft is offered back however the file is named" with scenarios {
  with_choir(original, () => {
    ann_is_interrupted("Bird>Byrd")
    path = each("./shared/choir.txt", "/here/shared/choir.txt")
    expect edit_as("ann", "", "s\n", path).stderr.starts_with(offered)
    expect shared() == original.replace("Bird", "Byrd")
  })
}

test "drafts are kept in XDG_STATE_HOME if it's set" with scenarios {
  with_choir(original, () => {
    expect run_command("XDG_STATE_HOME=/state {command("ann", "Bird>Byrd;exit 1")}").exit_code == 1
    ann = run_command("XDG_STATE_HOME=/state {command("elsewhere", "")}", input: "s\n")
    expect ann.stderr.starts_with(offered) and shared() == original.replace("Bird", "Byrd")
  })
}

test "a draft that an earlier version saved with a bare link can still be carried on"
    with scenarios {
  with_choir(namesakes, () => {
    ann_is_interrupted("id: d>https://cpdl.org/Zadok\nid: d")
    window = anns_drafts()[0]
    text = read_draft(window)
    write_file("{state_folder}/{window}/{each("handed_in", "attempt")}", text)
    edit_by_hand("id: d>https: //cpdl.org/Zadok\nid: d")

    save_in_window(window, "https:>link: https:")
    expect edit_as("ann", "", "s\n").stderr.ends_with("Saved.\n  changed Zadok (link, https)\n")
    expect shared() == namesakes.replace("id: d", "link: https://cpdl.org/Zadok\nid: d")
  })
}

test "what a window saves while its draft is on offer isn't discarded unseen" with scenarios {
  with_choir(four_pieces, () => {
    ann_is_interrupted("Bird>Byrd")
    ann = start_command(command("ann", "wait 60"))
    _ = tasks.sleep(1m)
    save_in_window(anns_drafts()[0], "Locus>Os")
    ann.type_text("discard\n")
    expect ann.wait_for_exit(5m) == 0
    expect listed_in_offer() == ["changed Ave verum (composer)", "changed Os iste (title)"]
  })
}

test "whatever fails while a draft is discarded, it's gone or it's offered whole" with scenarios {
  set_time_limit(120s)
  with_choir(original, () => {
    ann_is_interrupted(each("Bird>Byrd", "Bird>Byrd;swap"))
    _ = simulate(() => edit_as("ann", "wait 60", "discard\n"))
    next = edit_as("ann", "wait 60", "s\n")
    if next.stderr.starts_with(offered) {
      expect shared() == original.replace("Bird", "Byrd")
    } else {
      expect next == CommandResult { stderr: "No changes to save.\n" } and shared() == original
    }
  })
}

test "old drafts are cleared away, unless they have work in them" with scenarios {
  with_choir(original, () => {
    ann_is_interrupted("Bird>Byrd")
    unfinished = anns_drafts()[0]
    expect edit_as("ann", "Locus>Os", "l\n").exit_code == 0
    finished = anns_drafts().first_where(name => name != unfinished) else panic("there are two")

    days = each(29, 31)
    scenarios.move_clock(24h * days)
    expect edit_as("ann", "wait 60", "l\n").stderr.starts_with(offered)
    expect anns_drafts().has(unfinished) and anns_drafts().has(finished) == (days == 29)
  })
}

test "a draft's age counts from its last save, even one that was made in place" with scenarios {
  with_choir(original, () => {
    expect edit_as("ann", "Bird>Byrd").exit_code == 0
    name = anns_drafts()[0]
    draft = draft_path(name)
    scenarios.move_clock(24h * 29)

    // This changes the copy's time and not its folder's. It adds a line, or leaves the same text.
    has_work = each(true, false)
    on_disk(() => {
      file = io.open_to_write(draft)
      if has_work { file.add("shelf: 4\n") } else { file.write_at(0, "#") }
    })

    scenarios.move_clock(24h * 3)
    ann = edit_as("ann", "wait 60", "l\n")
    expect ann.stderr.starts_with("{offered}, from 3 days ago.") == has_work
    expect anns_drafts().has(name)
  })
}

test "whatever fails while a finished draft is cleared away, it isn't heard of again"
    with scenarios {
  set_time_limit(120s)
  with_choir(original, () => {
    expect edit_as("ann", "id: a>id: a\n\n{new_piece};swap").exit_code == 0
    scenarios.move_clock(24h * 31)
    _ = simulate(() => edit_as("ann", "wait 60"))
    expect edit_as("ann", "wait 60") == CommandResult { stderr: "No changes to save.\n" }
  })
}
