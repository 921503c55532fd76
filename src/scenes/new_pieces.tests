// Recognizing a piece that was added in a window that stayed open, and so has no id there.
import tasks
import server/scenarios
import ../disputes { settled }
import ../main { with_choir }
import ../order { Side }
import ./fake_editor { edited }
import ./helpers {
  ann_is_interrupted, ann_keeps, anns_drafts, ben_saves, both_sides, desk, edit_as, expect_merged,
  kept_draft, read_draft, save_in_window, shared, someone_runs, without_ids,
}
import ./samples { Edit, namesakes, new_piece, original }

const vivaldi = "title: Gloria\ncomposer: Vivaldi\n"
const retitle_vivaldi = "{vivaldi}>title: Gloria in D\ncomposer: Vivaldi\n"
const add_rutter = "id: d>id: d\n\ntitle: Gloria\ncomposer: Rutter"

// Ann adds and saves Vivaldi's Gloria. Returns the name of the draft that her window has open.
fn ann_adds_vivaldi() -> Text {
  expect edit_as("ann", "id: e>id: e\n\n{vivaldi}").exit_code == 0
  anns_drafts()[0]
}

fn cys_loans() -> Text { desk("--loans --to Cy").stdout }

// Each leaves one piece with the Vivaldi's title, and another with its other fields.
const mix_ups: List<Text> = [
  "{retitle_vivaldi};{add_rutter}",
  "{retitle_vivaldi};{add_rutter};{add_rutter}",
  "Vivaldi>Vivaldi\ncopies: 9;id: d>id: d\n\ntitle: Credo\ncomposer: Vivaldi",
]

test "a new piece that's corrected in a window that stayed open is still the same piece"
    with scenarios {
  with_choir(original, () => {
    expect edit_as("ann", "id: a>id: a\n\n{new_piece}").exit_code == 0
    ben_saves("voices>borrowed: Cy\nvoices")
    before = shared()

    save_in_window(anns_drafts()[0], "Hayden>Haydn")
    ann = edit_as("ann", "", "s\n")
    expect ann.stderr.ends_with("Saved.\n  changed Mass (composer)\n")
    expect shared() == before.replace("Hayden", "Haydn")
  })
}

test "any late edit to a new piece merges with any other, however often it was saved before"
    with scenarios {
  with_choir(original, () => {
    (anns, bens) = (each(Edit.all), each(Edit.all))

    // Ann may take several saves to get the piece right, and ends up changing all of it.
    (typed, corrections) = each(
      ("{new_piece}", ""),
      ("title: Mas\nnote: ask\n", "Mas>Mass;note: ask>composer: Hayden\nvoices: SATB"),
    )
    expect edit_as("ann", "id: a>id: a\n\n{typed}").exit_code == 0
    name = anns_drafts()[0]
    for step in corrections.split(';').filter(step => not step.is_empty()) {
      save_in_window(name, step)
      expect edit_as("ann", "", "s\n").exit_code == 0
    }

    ben_saves(bens.step)
    save_in_window(name, anns.step)
    expect_merged("{original}\n{new_piece}", anns, bens, edit_as("ann", "wait 60", "s\n"))
  })
}

test "whatever fails as a piece is added, editing it afterward doesn't add it twice"
    with scenarios {
  set_time_limit(120s)
  with_choir(original, () => {
    ann_is_interrupted("id: a>id: a\n\n{new_piece}")
    name = anns_drafts()[0]
    _ = simulate(() => edit_as("ann", "wait 60", "s\n"))

    step = each(Edit.retitle, Edit.correct).step
    save_in_window(name, step)
    expect edit_as("ann", "wait 60;keep mine", "s\ne\n").exit_code == 0
    expect without_ids(shared()) == without_ids(edited("{original}\n{new_piece}", step))
  })
}

test "whatever fails in a late save, a new piece keeps its id" with scenarios {
  set_time_limit(120s)
  with_choir(original, () => {
    expect edit_as("ann", "id: a>id: a\n\n{new_piece}").exit_code == 0
    (name, before) = (anns_drafts()[0], shared())
    save_in_window(name, Edit.retitle.step)
    _ = simulate(() => edit_as("ann", "wait 60", "s\n"))
    expect edit_as("ann", "wait 60", "s\n").exit_code == 0

    save_in_window(name, Edit.correct.step)
    expect edit_as("ann", "wait 60", "s\n").exit_code == 0
    expect shared() == edited(edited(before, Edit.retitle.step), Edit.correct.step)
  })
}

test "a new piece whose title has gone to another is a disagreement if it was lent" with scenarios {
  with_choir(namesakes, () => {
    window = ann_adds_vivaldi()
    someone_runs("--lend gloria --to Cy")
    before = shared()
    for step in [retitle_vivaldi, add_rutter] { save_in_window(window, step) }

    ann = edit_as("ann", "", "s\n")
    expect ann.exit_code == 1
      and ann.stderr.contains("Nothing is saved yet.")
      and shared() == before
    side = each(Side.all)
    draft = without_ids(settled(kept_draft(ann), side))
    expect draft.contains("title: Gloria\ncomposer: Rutter\n\n")
      and draft.contains("title: Gloria in D\ncomposer: Vivaldi")
    expect draft.count("Cy, 1") == if side is :mine { 0 } else { 1 }
    expect draft.contains("{vivaldi}borrowed: Cy, 1 copy") == (side is :theirs)
  })
}

test "if someone deleted such a piece, each one that it may have become is a disagreement"
    with scenarios {
  with_choir(namesakes, () => {
    window = ann_adds_vivaldi()
    ben_saves("drop Vivaldi")
    rutter = "title: Gloria\ncomposer: Rutter\n"
    for step in [retitle_vivaldi, "Vivaldi>Vivaldi\n\n{rutter}"] { save_in_window(window, step) }

    ann = edit_as("ann", "", "s\n")
    expect ann.stderr.contains("about:\n  Gloria in D\n  Gloria\nBoth versions")
    why =
      "#| This has the title, or the other fields, of a piece that someone else changed or deleted."
    pieces = [edited(vivaldi, retitle_vivaldi), rutter]
    shown = pieces.map(piece => "{why}\n{both_sides(piece, "#| (deleted)\n")}").join("\n")
    expect without_ids(kept_draft(ann)).ends_with(without_ids("{namesakes}\n{shown}"))

    side = each(Side.all)
    ann_keeps(side)
    kept = if side is :mine { pieces.join("\n") } else { "" }
    expect without_ids(shared()) == without_ids("{namesakes}\n{kept}")
  })
}

test "only retitling a new piece, or only adding its namesake, leaves its loan" with scenarios {
  with_choir(namesakes, () => {
    window = ann_adds_vivaldi()
    someone_runs("--lend gloria --to Cy")
    (step, title) = each((retitle_vivaldi, "Gloria in D"), (add_rutter, "Gloria"))
    save_in_window(window, step)
    expect edit_as("ann", "", "s\n").exit_code == 0 and cys_loans() == "{title} (Vivaldi): 1 copy\n"
  })
}

test "whatever someone does to a new piece, and whenever, it doesn't go to a guess" with scenarios {
  with_choir(namesakes, () => {
    window = ann_adds_vivaldi()
    for step in each(mix_ups).split(';') { save_in_window(window, step) }
    bens = each("Vivaldi>Vivaldi\nborrowed: Cy, 1", "Gloria>Gloria RV 589", "drop Vivaldi")

    ann_is_first = each(true, false)
    (ben, ann) = tasks.all(
      () => edit_as("ben", "{bens};wait 600"),
      () => {
        _ = tasks.sleep(if ann_is_first { 1m } else { 1h })
        edit_as("ann", "", "s\n")
      },
    )

    // Whoever saves second is asked, unless all they do is delete a piece that's gone already.
    (first, second) = if ann_is_first { (ann, ben) } else { (ben, ann) }
    is_asked = not (ann_is_first and bens == "drop Vivaldi")
    expect first.exit_code == 0 and second.stderr.contains("Nothing is saved yet.") == is_asked
  })
}

test "a new piece that can't be told apart is no question if nobody else changed it"
    with scenarios {
  with_choir(namesakes, () => {
    window = ann_adds_vivaldi()
    someone_runs("--lend d --to Cy")
    for step in each(mix_ups).split(';') { save_in_window(window, step) }
    expect edit_as("ann", "", "s\n").exit_code == 0
    typed = read_draft(window)
    expect without_ids(typed).ends_with(without_ids(shared()).replace("borrowed: Cy, 1 copy\n", ""))
  })
}

test "whatever fails as a new piece is disputed, its loan never goes to the other one"
    with scenarios {
  set_time_limit(120s)
  with_choir(namesakes, () => {
    window = ann_adds_vivaldi()
    someone_runs("--lend gloria --to Cy")
    for step in [retitle_vivaldi, add_rutter] { save_in_window(window, step) }
    _ = simulate(() => edit_as("ann", "", "s\n"))
    expect edit_as("ann", "wait 60;keep theirs", "e\n".repeat(4)).exit_code == 0

    save_in_window(window, "Rutter>John Rutter")
    expect edit_as("ann", "", "s\n").exit_code == 0
    expect cys_loans() == "Gloria (Vivaldi): 1 copy\n" and shared().count("Rutter") == 1
  })
}
