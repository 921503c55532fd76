// These tests run the real main on a simulated machine.
import file_details
import sim
import tasks
import unix
import server/scenarios {
  CommandResult, HostProcess, main_host, read_file, run_command, start_command, write_file,
}
import ./disputes { settled }
import ./order { Side }
import ./records

const ave = "title: Ave verum\ncomposer: Bird\nid: a\n"
const locus = "title: Locus iste\ncomposer: Bruckner\nid: b\n"
const original = "{locus}\n{ave}"

// Plays the editor that `sh` would run. SCRIPT has steps such as `Bird>Byrd`, which replaces text
// and saves, `wait 60` for a number of seconds, and `exit 1`. Steps after `if TEXT` only run if the
// draft has that text, and `keep mine` or `keep theirs` settles each disagreement. `swap` leaves a
// swap file, and `report` prints a word to show that the editor got that far. After `no sync`, a
// power cut can undo its saves. `back up` moves the draft aside, as vim does before its `rewrite`,
// and `hide` does so under an unusual name. `drop TEXT` deletes the piece that has that text.
fn play_editor(_program: Str) -> u8 {
  play_script() catch _ { 99 }
}

fn play_script() -> u8 {
  draft: Path = "{Env.args().last() else panic("the draft is the last argument")}"
  var is_skipping = false, durable = true
  for step in (Env.get("SCRIPT") else "").split(';') {
    if is_skipping and not step.starts_with("if ") { continue }
    if step.contains(">") or step.starts_with("drop ") {
      io.save(draft, edited(io.read_text(draft), step), durable)
    } else if step.strip_prefix("wait ") is some(seconds) {
      _ = tasks.sleep(Duration.from_seconds(seconds.to_int() else panic("not a number")))
    } else if step.strip_prefix("if ") is some(text) {
      is_skipping = not io.read_text(draft).contains(text)
    } else if step.strip_prefix("keep ") is some(side) {
      io.save(draft, settled(io.read_text(draft), Side.from_name(side) else panic("not a side")))
    } else if step == "no sync" {
      durable = false
    } else if step == "report" {
      io.write_stdout("written")
    } else if step == "swap" {
      io.save("{draft}.swp", "unsaved typing")
    } else if step == "back up" {
      io.rename(draft, "{draft}~")
    } else if step == "rewrite" {
      io.save(draft, io.read("{draft}~"))
    } else if step == "hide" {
      io.rename(draft, "{draft}.old")
    } else if step == "exit 1" {
      return 1
    }
  }

  0
}

fn edited(text: Str, step: Str) -> Text {
  if step.cut('>') is (before, some(after)) { return text.replace(before, after) }
  unwanted = step.strip_prefix("drop ") else panic("not an edit")
  text.split_text("\n\n").filter(piece => not piece.contains(unwanted)).join("\n\n")
}

// Runs a scene on a machine whose shared file has these contents.
fn with_choir(contents: Str, scene: fn()) {
  scenarios.run(
    main,
    autostart: false,
    files: [("shared/choir.txt", contents)],
    other_programs: play_editor,
    scene,
  )
}

fn command(librarian: Str, script: Str, file: Str = "shared/choir.txt") -> Text {
  "HOME=/home/{librarian} SCRIPT='{script}' {file}"
}

fn edit_as(
  librarian: Str,
  script: Str,
  answers: Str = "",
  file: Str = "shared/choir.txt",
) -> CommandResult {
  run_command(command(librarian, script, file), input: answers)
}

fn text_of(path: Str) -> Text { read_file(path) else panic("{path} is gone") }

fn shared() -> Text { text_of("shared/choir.txt") }

test "an editor left open over dinner blocks nobody, and both saves are kept" with scenarios {
  with_choir(original, () => {
    ann = ann_edits("id: a>borrowed: Cy\nid: a;wait 7200", "", () => {
      began = Clock.monotonic()
      expect edit_as("ben", "Bird>Byrd").exit_code == 0
      expect Clock.monotonic() - began < 1s
      expect shared() == original.replace("Bird", "Byrd")
    })

    expect ann == CommandResult { stderr: "Saved.\n  changed Ave verum (borrowed)\n" }
    expect shared() == original.replace("Bird", "Byrd\nborrowed: Cy")
  })
}

test "a missing file is only created on request" with scenarios {
  with_choir(original, () => {
    line = command("ann", "away.>away.\ntitle: A\nid: a", "shared/new.txt")
    expect run_command(line).exit_code == 2
    expect read_file("shared/new.txt") is none
    expect run_command("{line} --create").exit_code == 0
    expect read_file("shared/new.txt") == "title: A\nid: a\n"
  })
}

// Ann opens the file, and `meanwhile` happens a minute later.
fn ann_edits(
  script: Str,
  answers: Str,
  meanwhile: concurrent fn(),
  file: Str = "shared/choir.txt",
) -> CommandResult {
  (ann, _) = tasks.all(
    () => edit_as("ann", script, answers, file),
    () => {
      _ = tasks.sleep(1m)
      meanwhile()
    },
  )
  ann
}

fn ben_saves(script: Str) { expect edit_as("ben", script).exit_code == 0 }

// Makes a change in the first draft, and sticks to it if it's disputed.
fn insisting(change: Str) -> Text {
  "if private copy;{change};wait 600;if <<<;wait 600;keep mine"
}

test "a disagreement goes back, and the file waits until it's settled" with scenarios {
  with_choir(original, () => {
    ann = ann_edits(insisting("Bird>Byrd;Locus>Os"), "what?\ne\n", () => {
      ben_saves("Bird>W. Byrd")
      _ = tasks.sleep(15m)
      expect shared() == original.replace("Bird", "W. Byrd")
      ben_saves("Bruckner>A. Bruckner")
    })

    expect ann == CommandResult {
      stderr: """
        Nothing is saved yet. Someone else's save disagrees with yours about:
          Ave verum
        Both versions are in your draft, at the lines that begin with <<<.
        {"[e]dit the draft, keep it for [l]ater? [e] \n".repeat(2)}Saved.
          changed Os iste (title)
          changed Ave verum (composer)

        """,
    }

    expect shared()
      == "title: Os iste\ncomposer: A. Bruckner\nid: b\n\n{ave.replace("Bird", "Byrd")}"
  })
}

test "editing a piece that someone deleted is the librarian's decision" with scenarios {
  with_choir(original, () => {
    insists = each(true, false)
    ann = ann_edits(
      insisting("Bird>Byrd"),
      if insists { "\n" } else { "" },
      () => ben_saves("{ave}>"),
    )
    expect ann.exit_code == if insists { 0 } else { 1 }
    expect shared() == if insists { original.replace("Bird", "Byrd") } else { "{locus}" }
  })
}

// These put Locus, Ave, Mass into the orders Ave, Locus, Mass and Mass, Locus, Ave.
const mass = "title: Mass\nid: c\n"
const ann_sorts = "{original}>{ave}\n{locus}"
const ben_sorts = "{mass}>;{locus}>{mass}\n{locus}"

test "two different sorts are a question, and the fields merge either way" with scenarios {
  with_choir("{original}\n{mass}", () => {
    answer = each("y", "t")
    ann = ann_edits("{ann_sorts};Bird>Byrd;wait 600", "{answer}\n", () => ben_saves(ben_sorts))
    expect ann.stderr.contains("  yours has  Ave verum\n  theirs has Mass\n")
    expected = if answer == "y" { "{ave}\n{locus}\n{mass}" } else { "{mass}\n{locus}\n{ave}" }
    expect shared() == expected.replace("Bird", "Byrd")
  })
}

test "the order that was chosen is kept through a disagreement" with scenarios {
  with_choir("{original}\n{mass}", () => {
    answer = each("y", "t")
    ann = ann_edits(insisting("{ann_sorts};Bird>Byrd"), "{answer}\ne\n", () => {
      ben_saves("{ben_sorts};Bird>W. Byrd")
    })

    expect ann.exit_code == 0 and ann.stderr.contains("Both versions are in your draft")
    expected = if answer == "y" { "{ave}\n{locus}\n{mass}" } else { "{mass}\n{locus}\n{ave}" }
    expect shared() == expected.replace("Bird", "Byrd")
  })
}

test "an open question about the order blocks nobody, and is asked again after a new sort"
    with scenarios {
  with_choir("{original}\n{mass}", () => {
    ann = start_command(command("ann", "{ann_sorts};wait 600"))
    _ = tasks.sleep(1m)
    ben_saves(ben_sorts)
    _ = tasks.sleep(1h)
    ben_saves("{locus}>;{ave}>{ave}\n{locus}")

    ann.type_text("y\nl\n")
    expect ann.wait_for_exit(1m) == 1 and ann.stderr().count("Whose order") == 2
    expect shared() == "{mass}\n{ave}\n{locus}"
    expect edit_as("ann", "wait 60", "l\n").stderr.starts_with(offered)
  })
}

test "a mistake goes back to the editor with its line number" with scenarios {
  with_choir(original, () => {
    ann = edit_as("ann", "by Byrd>composer: Byrd;composer: Bird>by Byrd", "e\n")
    expect ann.stderr.starts_with("Line 11 of your draft: expected `field: value`.")
    expect ann.exit_code == 0 and shared() == original.replace("Bird", "Byrd")
  })
}

test "an editor that fails doesn't save anything unasked" with scenarios {
  with_choir(original, () => {
    expect edit_as("ann", "exit 1") == CommandResult {
      exit_code: 2,
      stderr: "repertoire: Your editor (vi) exited with code 1.\n",
    }

    expect edit_as("ben", "Bird>Byrd;exit 1").exit_code == 1 and shared() == original
    expect edit_as("cy", "Bird>Byrd;exit 1", "s\n").exit_code == 0
    expect shared() == original.replace("Bird", "Byrd")
  })
}

test "a shared file that someone damaged is left alone" with scenarios {
  with_choir(original, () => {
    ann = ann_edits("Bird>Byrd;wait 600", "", () => write_file("shared/choir.txt", "scribble"))
    expect ann.exit_code == 1 and ann.stderr.starts_with("Couldn't save. Line 1 of ")
    expect edit_as("ben", "").exit_code == 2 and shared() == "scribble"
  })
}

fn without_ids(text: Str) -> Text {
  text.lines().filter(line => not line.starts_with("id: ")).join("\n").trim()
}

// Edits the shared file without this program.
fn edit_by_hand(step: Str) { write_file("shared/choir.txt", edited(shared(), step)) }

test "a piece that was typed by hand keeps its identity when it's corrected by hand"
    with scenarios {
  with_choir("title: Mass\ncomposer: Hayden\n", () => {
    ann = ann_edits("Mass>Mass in G;wait 600", "", () => edit_by_hand("Hayden>Haydn"))
    expect ann == CommandResult { stderr: "Saved.\n  changed Mass in G (title)\n" }
    expect without_ids(shared()) == "title: Mass in G\ncomposer: Haydn"
  })
}

const new_piece = "title: Mass\ncomposer: Hayden\nvoices: SATB\n"

// What a librarian might do to the new piece. Any two of them can be made in either order.
table Edit | step: Str {
  retitle  | "title: Mass>title: Missa"
  correct  | "Hayden>Haydn"
  lend     | "voices>borrowed: Cy\nvoices"
  delete   | "drop SATB"
}

// Ann's edit and someone else's both began from `start`. They merge, unless just one is a deletion.
fn expect_merged(start: Str, anns: Edit, other: Edit, ann: CommandResult) {
  disagree = (anns is :delete) != (other is :delete)
  expect ann.exit_code == if disagree { 1 } else { 0 }
  theirs = edited(start, other.step)
  expected = if disagree or anns == other { theirs } else { edited(theirs, anns.step) }
  expect without_ids(shared()) == without_ids(expected)
}

test "any edit by hand merges with any other, however the piece got into the draft" with scenarios {
  with_choir(original, () => {
    (anns, by_hand) = (each(Edit.all), each(Edit.all))
    typed = "id: a>id: a\n\n{new_piece}"
    ann = if each(true, false) {
      edit_by_hand("Bird>Byrd")
      edit_by_hand(typed)
      ann_edits("{anns.step};wait 600", "", () => edit_by_hand(by_hand.step))
    } else {
      // Ann first sees the piece in her draft of disagreements.
      ann_edits("{insisting("Bird>Byrd")};{anns.step}", "e\n", () => {
        edit_by_hand("Bird>W. Byrd")
        edit_by_hand(typed)
        _ = tasks.sleep(15m)
        edit_by_hand("W. Byrd>Byrd")
        edit_by_hand(by_hand.step)
      })
    }

    expect_merged("{original.replace("Bird", "Byrd")}\n{new_piece}", anns, by_hand, ann)
  })
}

test "opening the file only rewrites it if a piece has no id" with scenarios {
  with_choir(original, () => {
    untidy = original.replace("title: ", "Title:")
    write_file("shared/choir.txt", untidy)
    expect edit_as("ann", "wait 60").exit_code == 0 and shared() == untidy

    write_file("shared/choir.txt", "{untidy}\n{new_piece}")
    expect edit_as("ann", "wait 60") == CommandResult { stderr: "No changes to save.\n" }
    expect shared().starts_with("{original}\n{new_piece}id: ")
  })
}

test "a title in the shared file can't control the terminal" with scenarios {
  with_choir(original.replace("verum", "\u{1b}[8mverum"), () => {
    ann = run_command(command("ann", "Bird>Byrd"), has_terminal: true)
    printed = ann.stdout + ann.stderr
    expect printed.contains("verum (composer)") and not printed.contains("\u{1b}")
  })
}

test "deleting most of the pieces has to be confirmed" with scenarios {
  with_choir(original, () => {
    expect edit_as("ann", "{original}>").exit_code == 1 and shared() == original
    expect edit_as("ben", "{original}>", "s\n").exit_code == 0 and shared() == ""
  })
}

// Ann's run ends by a signal while her editor is open.
fn ann_is_interrupted(script: Str, signal: unix.SignalKind = :kill) {
  process = start_command(command("ann", "{script};wait 7200"))
  _ = tasks.sleep(1m)
  process.signal(signal)
  expect process.wait_for_exit(1m) is not none
}

const offered = "You have an unfinished draft of this file"

test "after a crash or a closed terminal, the draft is offered back and merged" with scenarios {
  with_choir(original, () => {
    ann_is_interrupted("Bird>Byrd", each(:kill, :hup, :term))
    ben_saves("Ave verum>Ave verum corpus")
    _ = tasks.sleep(3h)

    ann = edit_as("ann", "Locus>Os", "e\n")
    expect ann.stderr.starts_with("{offered}, from 3 hours ago.\n  changed Ave verum (composer)\n")
    expect shared()
      == original.replace("Locus", "Os").replace("verum", "verum corpus").replace("Bird", "Byrd")
    expect not edit_as("ann", "wait 60").stderr.contains(offered)
  })
}

test "a draft that was left with a half-typed line is offered back" with scenarios {
  with_choir(original, () => {
    ann_is_interrupted("Locus>Os;composer: Bird>compos")
    later = edit_as("ann", "wait 60", "l\n")
    expect later.stderr.starts_with("{offered}, from a moment ago.\n  Line 11 of the draft: ")

    expect edit_as("ann", "compos\n>composer: Byrd\n", "e\n").exit_code == 0
    expect shared() == original.replace("Locus", "Os").replace("Bird", "Byrd")
  })
}

test "a draft is offered back however little it changes" with scenarios {
  with_choir(original, () => {
    (before, after) = each(
      ("{original}", "{ave}\n{locus}"),
      ("title: Ave verum\ncomposer: Bird\n", "composer: Bird\ntitle: Ave verum\n"),
      ("composer: Bird\n", ""),
      ("id: a", "shelf:\nid: a"),
      ("\n{ave}", ""),
      ("Bird", "bird"),
    )
    ann_is_interrupted("{before}>{after}")
    expect edit_as("ann", "wait 60", "s\n").stderr.starts_with(offered)
    expect shared() == original.replace(before, after)
  })
}

test "a draft is offered back unless all of it is in the shared file" with scenarios {
  with_choir(original, () => {
    anns = "Bird>Byrd;Locus>Os"
    ann_is_interrupted(anns)
    bens = each("Bird>Byrd", "Bird>W. Byrd;Locus>Os", "{ave}>;Locus>Os", "{anns}")
    ben_saves(bens)
    expect edit_as("ann", "wait 60", "l\n").stderr.starts_with(offered) == (bens != anns)
  })
}

test "a sort that someone else's sort contradicts is offered back" with scenarios {
  with_choir("{original}\n{mass}", () => {
    ann_is_interrupted(ann_sorts)
    ben_saves(ben_sorts)
    expect edit_as("ann", "wait 60", "s\ny\n").stderr.starts_with(offered)
    expect shared() == "{ave}\n{locus}\n{mass}"
  })
}

test "a draft keeps being offered until it's saved or discarded" with scenarios {
  with_choir(original, () => {
    ann_is_interrupted("Bird>Byrd")
    expect edit_as("ann", "wait 60", each("", "l\n", "d\n")).stderr.starts_with(offered)
    answer = each("save", "discard")
    expect edit_as("ann", "wait 60", "{answer}\n").stderr.starts_with(offered)
    expect shared()
      == if answer == "save" { original.replace("Bird", "Byrd") } else { "{original}" }
    expect edit_as("ann", "wait 60") == CommandResult { stderr: "No changes to save.\n" }
  })
}

test "a disagreement that was put off is offered back once" with scenarios {
  with_choir(original, () => {
    expect ann_edits("Bird>Byrd;wait 600", "l\n", () => ben_saves("Bird>W. Byrd")).exit_code == 1
    ann = edit_as("ann", "keep mine", "e\n")
    expect ann.exit_code == 0 and ann.stderr.count(offered) == 1
    expect shared() == original.replace("Bird", "Byrd")
  })
}

test "an untouched draft is only offered if the editor rescued something" with scenarios {
  with_choir(original, () => {
    script = each("", "swap")
    ann_is_interrupted(script)
    expect edit_as("ann", "wait 60").stderr.contains("repertoire.txt.swp") == (script == "swap")
  })
}

test "a draft that the editor had moved to its usual backup is offered back" with scenarios {
  with_choir(original, () => {
    ann_is_interrupted("Bird>Byrd;back up")
    expect edit_as("ann", "wait 60", "s\n").stderr.starts_with(offered)
    expect shared() == original.replace("Bird", "Byrd")
  })
}

test "a draft that the editor had moved elsewhere is named, and can be put back" with scenarios {
  with_choir(original, () => {
    ann_is_interrupted("Bird>Byrd;hide")
    draft = draft_path(anns_drafts()[0])
    expect edit_as("ann", "wait 60").stderr.contains("  {draft}.old\n")

    on_disk(() => io.rename("{draft}.old", draft))
    expect edit_as("ann", "wait 60", "s\n").stderr.starts_with(offered)
    expect shared() == original.replace("Bird", "Byrd")
  })
}

test "a late save isn't forgotten if its editor is interrupted while it has the copy aside"
    with scenarios {
  with_choir(original, () => {
    expect edit_as("ann", "Bird>Byrd").exit_code == 0
    name = anns_drafts()[0]
    save_in_window(name, "Locus>Os")
    draft = draft_path(name)
    on_disk(() => io.rename(draft, "{draft}.old"))

    scenarios.move_clock(24h * 31)
    expect edit_as("ann", "wait 60").stderr.contains("  {draft}.old\n")
    expect read_file("{draft}.old") is some(text) and text.contains("Os iste")
  })
}

test "a copy that was moved aside is named, though it's older than the draft's last save"
    with scenarios {
  with_choir(original, () => {
    draft = draft_path(draft_at(:saved))
    on_disk(() => io.rename(draft, "{draft}.old"))
    expect edit_as("ann", "wait 60").stderr.contains("  {draft}.old\n")
  })
}

type Stage = opened | unchanged | saved | disputed

// Returns the name of a draft of Ann's that has got this far.
fn draft_at(stage: Stage) -> Text {
  ann_is_interrupted(if stage is :saved | :disputed { "Bird>Byrd" } else { "" })
  name = anns_drafts()[0]
  if stage is :opened { return name }

  if stage is :unchanged { save_in_window(name, "title: >Title: ") }
  if stage is :disputed { ben_saves("Bird>W. Byrd") }
  expect edit_as("ann", "wait 60;keep mine", "s\ne\n").exit_code == 0
  expect read_file("{state_folder}/{name}/handed_in") is not none
  name
}

test "wherever an editor leaves new work, and however far the draft had got, it's named and kept"
    with scenarios {
  with_choir(original, () => {
    draft = draft_path(draft_at(each(Stage.all)))
    _ = tasks.sleep(1m)
    rescue = "{draft}" + each(".swp", ".old")
    write_file(rescue, "new work")
    if each(true, false) { on_disk(() => io.remove(draft)) }

    scenarios.move_clock(24h * each(0, 31))
    expect edit_as("ann", "wait 60", "l\n").stderr.contains(" {rescue}\n")
    expect read_file(rescue) == "new work"
  })
}

test "a draft that's open in another terminal isn't offered" with scenarios {
  with_choir(original, () => {
    first = ann_edits("Bird>Byrd;wait 600", "", () => {
      expect edit_as("ann", "Locus>Os").stderr == "Saved.\n  changed Os iste (title)\n"
    })

    expect first.exit_code == 0
      and shared() == original.replace("Bird", "Byrd").replace("Locus", "Os")
  })
}

test "a draft of another file is mentioned, and never merged into this one" with scenarios {
  with_choir(original, () => {
    ann_is_interrupted("Bird>Byrd")
    write_file("shared/youth.txt", original)
    ann = edit_as("ann", "wait 60", "s\n", "shared/youth.txt")
    expect ann.stderr.starts_with("You also have an unfinished draft of ")
    expect read_file("shared/youth.txt") == original
  })
}

const state_folder: Path = "/home/ann/.local/state/repertoire"

fn anns_drafts() -> List<Text> { on_disk(() => io.list_names(state_folder)) }

fn draft_path(name: Str) -> Path { "{state_folder}/{name}/repertoire.txt" }
fn read_draft(name: Str) -> Text { text_of(draft_path(name).display()) }
fn write_draft(name: Str, text: [u8]) { write_file(draft_path(name).display(), text) }

// Saves a change from an editor's window that has outlived its command.
fn save_in_window(name: Str, step: Str) { write_draft(name, edited(read_draft(name), step)) }

test "an editor that returns at once is waited for, and blocks nobody" with scenarios {
  with_choir(original, () => {
    ann = start_command(command("ann", ""))
    _ = tasks.sleep(1h)
    expect ann.stderr().starts_with("Your editor returned at once.")
    ben_saves("Locus>Os")

    save_in_window(anns_drafts()[0], "Bird>Byrd")
    ann.type_text("\n")
    expect ann.wait_for_exit(1m) == 0
    expect shared() == original.replace("Bird", "Byrd").replace("Locus", "Os")
  })
}

test "only an editor that returns within three seconds is waited for" with scenarios {
  with_choir(original, () => {
    expect edit_as("ann", "wait 2").stderr.starts_with("Your editor returned at once.")
    expect edit_as("ann", "wait 4") == CommandResult { stderr: "No changes to save.\n" }
  })
}

test "a save after the program has ended is offered, and brings only what's new" with scenarios {
  with_choir(original, () => {
    expect edit_as("ann", "Bird>Byrd;id: a>id: a\n\ntitle: Mass").exit_code == 0
    ben_saves("Byrd>William Byrd;title: Mass>title: Mass in G")
    before = shared()

    save_in_window(anns_drafts()[0], "Locus>Os")
    expect edit_as("ann", "", "s\n").stderr.starts_with(offered)
    expect shared() == before.replace("Locus", "Os")
  })
}

test "a new piece that's corrected in a window that stayed open is still the same piece"
    with scenarios {
  with_choir(original, () => {
    expect edit_as("ann", "id: a>id: a\n\n{new_piece}").exit_code == 0
    ben_saves("voices>borrowed: Cy\nvoices")
    before = shared()

    save_in_window(anns_drafts()[0], "Hayden>Haydn")
    ann = edit_as("ann", "", "s\n")
    expect ann.stderr.ends_with("Saved.\n  changed Mass (composer)\n")
    expect shared() == before.replace("Hayden", "Haydn")
  })
}

test "any late edit to a new piece merges with any other, however often it was saved before"
    with scenarios {
  with_choir(original, () => {
    (anns, bens) = (each(Edit.all), each(Edit.all))

    // Ann may take several saves to get the piece right, and ends up changing all of it.
    (typed, corrections) = each(
      ("{new_piece}", ""),
      ("title: Mas\nnote: ask\n", "Mas>Mass;note: ask>composer: Hayden\nvoices: SATB"),
    )
    expect edit_as("ann", "id: a>id: a\n\n{typed}").exit_code == 0
    name = anns_drafts()[0]
    for step in corrections.split(';').filter(step => not step.is_empty()) {
      save_in_window(name, step)
      expect edit_as("ann", "", "s\n").exit_code == 0
    }

    ben_saves(bens.step)
    save_in_window(name, anns.step)
    expect_merged("{original}\n{new_piece}", anns, bens, edit_as("ann", "wait 60", "s\n"))
  })
}

test "every unfinished draft is offered, and a damaged one is kept and hides no other"
    with scenarios {
  with_choir(original, () => {
    _ = tasks.map(["Bird>Byrd", "Locus>Os", "verum>Maria"], script => ann_is_interrupted(script))
    folder = "{state_folder}/{anns_drafts()[each(0..3)]}"
    text = read_file("{folder}/repertoire.txt")
    base = text_of("{folder}/base")
    write_file("{folder}/base", "scribble")

    ann = edit_as("ann", "wait 60", "s\ns\ns\n")
    expect ann.stderr.count("Skipped the draft in {folder}") == 1
    expect ann.stderr.count("Saved.") == 2 and read_file("{folder}/repertoire.txt") == text

    write_file("{folder}/base", base)
    expect edit_as("ann", "wait 60", "s\n").exit_code == 0
    expect shared()
      == original.replace("Bird", "Byrd").replace("Locus", "Os").replace("verum", "Maria")
  })
}

test "a draft is offered back however the file is named" with scenarios {
  with_choir(original, () => {
    ann_is_interrupted("Bird>Byrd")
    path = each("./shared/choir.txt", "/here/shared/choir.txt")
    expect edit_as("ann", "", "s\n", path).stderr.starts_with(offered)
    expect shared() == original.replace("Bird", "Byrd")
  })
}

test "drafts are kept in XDG_STATE_HOME if it's set" with scenarios {
  with_choir(original, () => {
    expect run_command("XDG_STATE_HOME=/state {command("ann", "Bird>Byrd;exit 1")}").exit_code == 1
    ann = run_command("XDG_STATE_HOME=/state {command("elsewhere", "")}", input: "s\n")
    expect ann.stderr.starts_with(offered) and shared() == original.replace("Bird", "Byrd")
  })
}

test "a saved draft doesn't come back, after a power cut or for its editor's backup"
    with scenarios {
  with_choir(original, () => {
    expect edit_as("ann", "Bird>Byrd;swap").exit_code == 0
    scenarios.power_loss()
    ben_saves("Byrd>Bird")
    expect edit_as("ann", "wait 60") == CommandResult { stderr: "No changes to save.\n" }
  })
}

test "old drafts are cleared away, unless they have work in them" with scenarios {
  with_choir(original, () => {
    ann_is_interrupted("Bird>Byrd")
    unfinished = anns_drafts()[0]
    expect edit_as("ann", "Locus>Os", "l\n").exit_code == 0
    finished = anns_drafts().first_where(name => name != unfinished) else panic("there are two")

    days = each(29, 31)
    scenarios.move_clock(24h * days)
    expect edit_as("ann", "wait 60", "l\n").stderr.starts_with(offered)
    expect anns_drafts().has(unfinished) and anns_drafts().has(finished) == (days == 29)
  })
}

test "a draft's age counts from its last save, even one that was made in place" with scenarios {
  with_choir(original, () => {
    expect edit_as("ann", "Bird>Byrd").exit_code == 0
    name = anns_drafts()[0]
    draft = draft_path(name)
    scenarios.move_clock(24h * 29)

    // This changes the copy's time and not its folder's. It adds a line, or leaves the same text.
    has_work = each(true, false)
    on_disk(() => {
      file = io.open_to_write(draft)
      if has_work { file.add("shelf: 4\n") } else { file.write_at(0, "#") }
    })

    scenarios.move_clock(24h * 3)
    ann = edit_as("ann", "wait 60", "l\n")
    expect ann.stderr.starts_with("{offered}, from 3 days ago.") == has_work
    expect anns_drafts().has(name)
  })
}

test "whatever fails, what the editor saved gets into the file, and only once" with scenarios {
  set_time_limit(120s)
  with_choir(original, () => {
    ann = simulate(() => edit_as("ann", "id: a>shelf: 4\nid: a\n\ntitle: Mass;report"))
    is_complete = shared().contains("Mass")
    expect is_complete or (shared() == original and ann.exit_code != 0)

    ben_saves("Locus>Os")
    next = edit_as("ann", "wait 60", "s\n")
    expect next.exit_code == 0 and not next.stderr.contains("Skipped")
    untouched = original.replace("Locus", "Os")
    if ann.stdout == "written" or shared() != untouched {
      (older, _) = shared().cut_text("\ntitle: Mass\nid: ")
      expect older == untouched.replace("id: a", "shelf: 4\nid: a")
        and shared().count("title:") == 3
    }
  })
}

test "whatever fails as the editor saves by way of a backup, its earlier save can be shared"
    with scenarios {
  set_time_limit(120s)
  with_choir(original, () => {
    ann = simulate(() => edit_as("ann", "Bird>Byrd;report;back up;rewrite"))
    expect edit_as("ann", "wait 60", "s\n").exit_code == 0
    if ann.stdout == "written" { expect shared() == original.replace("Bird", "Byrd") }
  })
}

test "wherever an editor fails in such a save, the same run can go on" with scenarios {
  with_choir(original, () => {
    script = "if Bird;Bird>Byrd;{each("back up", "back up;rewrite")};exit 1"
    expect edit_as("ann", script, each("s\n", "e\ns\n")).exit_code == 0
    expect shared() == original.replace("Bird", "Byrd")
  })
}

test "whatever fails as a piece is added, editing it afterward doesn't add it twice"
    with scenarios {
  set_time_limit(120s)
  with_choir(original, () => {
    ann_is_interrupted("id: a>id: a\n\n{new_piece}")
    name = anns_drafts()[0]
    _ = simulate(() => edit_as("ann", "wait 60", "s\n"))

    step = each(Edit.retitle, Edit.correct).step
    save_in_window(name, step)
    expect edit_as("ann", "wait 60;keep mine", "s\ne\n").exit_code == 0
    expect without_ids(shared()) == without_ids(edited("{original}\n{new_piece}", step))
  })
}

test "whatever fails in a late save, a new piece keeps its id" with scenarios {
  set_time_limit(120s)
  with_choir(original, () => {
    expect edit_as("ann", "id: a>id: a\n\n{new_piece}").exit_code == 0
    (name, before) = (anns_drafts()[0], shared())
    save_in_window(name, Edit.retitle.step)
    _ = simulate(() => edit_as("ann", "wait 60", "s\n"))
    expect edit_as("ann", "wait 60", "s\n").exit_code == 0

    save_in_window(name, Edit.correct.step)
    expect edit_as("ann", "wait 60", "s\n").exit_code == 0
    expect shared() == edited(edited(before, Edit.retitle.step), Edit.correct.step)
  })
}

test "whatever fails during a disagreement, neither librarian's work is lost" with scenarios {
  set_time_limit(120s)
  with_choir(original, () => {
    ann_is_interrupted("Bird>Byrd;Locus>Os")
    ben_saves("Bird>W. Byrd;Bruckner>A. Bruckner")
    bens = shared()
    _ = simulate(() => edit_as("ann", "", "s\n"))
    expect shared() == bens

    expect edit_as("ann", "wait 60;keep mine", "e\n".repeat(4)).exit_code == 0
    expect shared() == bens.replace("W. Byrd", "Byrd").replace("Locus", "Os")
  })
}

test "whatever fails while a draft is discarded, it's gone or it's offered whole" with scenarios {
  set_time_limit(120s)
  with_choir(original, () => {
    ann_is_interrupted(each("Bird>Byrd", "Bird>Byrd;swap"))
    _ = simulate(() => edit_as("ann", "wait 60", "discard\n"))
    next = edit_as("ann", "wait 60", "s\n")
    if next.stderr.starts_with(offered) {
      expect shared() == original.replace("Bird", "Byrd")
    } else {
      expect next == CommandResult { stderr: "No changes to save.\n" } and shared() == original
    }
  })
}

test "whatever fails while a finished draft is cleared away, it isn't heard of again"
    with scenarios {
  set_time_limit(120s)
  with_choir(original, () => {
    expect edit_as("ann", "id: a>id: a\n\n{new_piece};swap").exit_code == 0
    scenarios.move_clock(24h * 31)
    _ = simulate(() => edit_as("ann", "wait 60"))
    expect edit_as("ann", "wait 60") == CommandResult { stderr: "No changes to save.\n" }
  })
}

test "librarians who save at the same moment all get their changes in" with scenarios {
  set_time_limit(120s)
  with_choir(original, () => {
    edits = [("ann", "Bird>Byrd"), ("ben", "Locus>Os"), ("cy", "verum>Maria")]
    results = simulate(only: [], () => tasks.map(edits, ((name, script)) => edit_as(name, script)))
    expect results.all(result => result.exit_code == 0)
    expect shared()
      == original.replace("Bird", "Byrd").replace("Locus", "Os").replace("verum", "Maria")
  })
}

// More than any run below makes.
const max_file_operations = 250

// Ann saves the draft that she left, and `meanwhile` happens just before one of her run's file
// operations. The test is repeated for each of them. Returns none if the run ended first.
fn ann_resumes(script: Str, answers: Str, meanwhile: concurrent fn()) -> CommandResult? {
  operation = each(1..=max_file_operations)
  (ann, interruption) = sim.pause_at_file_operation(
    operation,
    10s,
    () => edit_as("ann", script, answers),
    _ => meanwhile(),
  )
  if operation == max_file_operations { expect interruption is none }
  if interruption is none { none } else { ann }
}

test "a save that lands at any point of someone's disagreement isn't undone" with scenarios {
  set_time_limit(120s)
  with_choir(original, () => {
    ann_is_interrupted("Bird>Byrd")
    ben_saves("Bird>W. Byrd")
    ann = ann_resumes("keep mine", "s\ne\n", () => ben_saves("Locus>Os")) else return
    expect ann.exit_code == 0
    expect shared() == original.replace("Bird", "Byrd").replace("Locus", "Os")
  })
}

test "what an open window saves at any point of a save is in the file or offered back"
    with scenarios {
  set_time_limit(120s)
  run_as_written()  // The shorter tests run the same code on damaged files.
  with_choir(original, () => {
    ann_is_interrupted("Bird>Byrd")
    name = anns_drafts()[0]

    // The draft then saves quietly, has a disagreement, or turns out to be shared already.
    ben_saves(each("wait 60", "Bird>W. Byrd", "Bird>Byrd"))
    _ = ann_resumes("wait 60;keep mine", "s\ne\n", () => save_in_window(name, "Locus>Os"))
      else return

    expect edit_as("ann", "wait 60", "s\n").exit_code == 0
    expect shared() == original.replace("Bird", "Byrd").replace("Locus", "Os")
  })
}

// Plays a librarian whose save is stuck while it holds the lock.
fn hold_lock(time: Duration) {
  on_disk(() => {
    io.update("shared/choir.txt", contents => {
      _ = tasks.sleep(time)
      copy contents else panic("the shared file is gone")
    })
  })
}

test "a save waits 30 seconds for the lock, and can then be tried again" with scenarios {
  with_choir(original, () => {
    (_, ann) = tasks.all(
      () => hold_lock(1h),
      () => {
        _ = tasks.sleep(1s)
        process = start_command(command("ann", "Bird>Byrd"))
        _ = tasks.sleep(29s)
        expect process.stderr() == ""
        _ = tasks.sleep(2s)
        expect process.stderr().starts_with("Couldn't save. ") and shared() == original
        process
      },
    )

    ann.type_text("\n")
    expect ann.wait_for_exit(1m) == 0 and shared() == original.replace("Bird", "Byrd")
  })
}

test "what an open window saves during the wait for the lock is offered back" with scenarios {
  with_choir(original, () => {
    (_, ann) = tasks.all(
      () => hold_lock(20s),
      () => {
        _ = tasks.sleep(1s)
        process = start_command(command("ann", "Bird>Byrd"))
        _ = tasks.sleep(10s)
        save_in_window(anns_drafts()[0], "Locus>Os")
        process
      },
    )

    expect ann.wait_for_exit(1m) == 0 and shared() == original.replace("Bird", "Byrd")
    expect edit_as("ann", "wait 60", "s\n").stderr.starts_with(offered)
    expect shared() == original.replace("Bird", "Byrd").replace("Locus", "Os")
  })
}

test "a power cut after the editor exits loses nothing, though the editor didn't sync"
    with scenarios {
  with_choir(original, () => {
    // The first stops at a question before the save, and the second at one in it.
    script = each("Bird>Byrd;exit 1", "Bird>Byrd;Locus>Locus\nhalf typed")
    ann = start_command(command("ann", "no sync;{script}"))
    _ = tasks.sleep(1s)
    expect ann.stderr().ends_with("? [e] ")
    scenarios.power_loss()

    expect edit_as("ann", "\nhalf typed>;wait 60", "e\n").stderr.starts_with(offered)
    expect shared() == original.replace("Bird", "Byrd")
  })
}

// The same as `save_in_window`, for an editor that doesn't sync.
fn save_unsynced(name: Str, step: Str) {
  path = draft_path(name)
  on_disk(() => io.save(path, edited(io.read_text(path), step), durable: false))
}

test "a power cut after a window's changes were saved doesn't offer to undo them" with scenarios {
  with_choir(original, () => {
    ann = start_command(command("ann", ""))
    _ = tasks.sleep(1m)
    save_unsynced(anns_drafts()[0], "Bird>Byrd")
    ann.type_text("\n")
    expect ann.wait_for_exit(1m) == 0
    scenarios.power_loss()

    expect edit_as("ann", "wait 60", "s\n") == CommandResult { stderr: "No changes to save.\n" }
    expect shared() == original.replace("Bird", "Byrd")
  })
}

test "a power cut doesn't lose a window's draft that was kept for later" with scenarios {
  with_choir(original, () => {
    ann = start_command(command("ann", ""))
    _ = tasks.sleep(1m)
    save_unsynced(anns_drafts()[0], "Bird>Byrd")
    ann.type_text("l\n")
    expect ann.wait_for_exit(1m) == 1
    scenarios.power_loss()

    expect edit_as("ann", "wait 60", "s\n").stderr.starts_with(offered)
    expect shared() == original.replace("Bird", "Byrd")
  })
}

test "a draft isn't done with while a power cut could still undo its save" with scenarios {
  set_time_limit(120s)
  with_choir(original, () => {
    ann_is_interrupted("Bird>Byrd")
    _ = simulate(() => edit_as("ann", "wait 60", "s\n"))
    expect edit_as("ann", "wait 60", "l\n").exit_code == 0
    scenarios.power_loss()

    expect edit_as("ann", "wait 60", "s\n").exit_code == 0
    expect shared() == original.replace("Bird", "Byrd")
  })
}

const lamb = "title: The Lamb\ncomposer: Tavener\nid: c\n"
const zadok = "title: Zadok\ncomposer: Handel\nid: d\n"
const four_pieces = "{ave}\n{locus}\n{lamb}\n{zadok}"

// Drafts are named by their date, so this has the next one come before or after those so far.
fn vary_order_of_drafts() { scenarios.move_clock(24h * each(-2, 2)) }

// Ann makes this change and corrects the composer, and puts off her disagreement with Ben about
// that. Returns the name of the draft that her window has open.
fn ann_puts_off_a_disagreement(change: Str) -> Text {
  ann_is_interrupted("{change};Bird>Byrd")
  window = anns_drafts()[0]
  ben_saves("Bird>William Byrd")
  vary_order_of_drafts()
  expect edit_as("ann", "", "s\nl\n").exit_code == 1
  window
}

test "an undo in the old window is offered once the disagreement is settled" with scenarios {
  with_choir(four_pieces, () => {
    save_in_window(ann_puts_off_a_disagreement("\n{zadok}>"), "{lamb}>{lamb}\n{zadok}")
    ann = edit_as("ann", "keep theirs", "e\ns\n")
    expect ann.exit_code == 0 and ann.stderr.contains(" ago.\n  added Zadok\n")
    expect shared() == four_pieces.replace("Bird", "William Byrd")
  })
}

test "a save in the old window is offered once the disagreement is discarded" with scenarios {
  with_choir(four_pieces, () => {
    save_in_window(ann_puts_off_a_disagreement("\n{zadok}>"), "id: c>shelf: 3\nid: c")
    ann = edit_as("ann", "", "discard\ns\n")
    expect ann.exit_code == 0 and ann.stderr.contains(" ago.\n  changed The Lamb (shelf)\n")
    expect shared()
      == four_pieces.replace("Bird", "William Byrd").replace("id: c", "shelf: 3\nid: c")
  })
}

// Each kind of change that Ann could regret, with how she takes it back.
const regrets: List<(Text, Text)> = [
  ("\n{zadok}>", "{lamb}>{lamb}\n{zadok}"),
  ("{zadok}>{zadok}\n{new_piece}", "drop SATB"),
  ("Handel>Haydn", "Haydn>Handel"),
  ("id: d>shelf: 1\nid: d", "shelf: 1\n>"),
  ("{lamb}\n{zadok}>{zadok}\n{lamb}", "{zadok}\n{lamb}>{lamb}\n{zadok}"),
]

test "any undo outlasts the disagreements, however many rounds they take and however they end"
    with scenarios {
  set_time_limit(120s)
  with_choir(four_pieces, () => {
    (change, undo) = each(regrets)
    var window = ann_puts_off_a_disagreement(change)
    if each(false, true) {
      // After a second round, Ann has two old windows.
      second = anns_drafts().first_where(name => name != window) else panic("there are two")
      window = each(window, second)
      ben_saves("William Byrd>W. Byrd")
      expect edit_as("ann", "keep mine", "e\nl\n").exit_code == 1
    }

    bens = shared()
    save_in_window(window, undo)
    scenarios.move_clock(24h * 40)
    expect edit_as("ann", "wait 60", "l\n").stderr.count(offered) == 1

    ending = each("edit", "discard")
    ann = edit_as("ann", "wait 60;keep theirs", "{ending}\ns\n")
    expect ann.stderr.count(offered) == if ending == "edit" { 2 } else { 1 }
    expect shared() == bens
    expect edit_as("ann", "wait 60") == CommandResult { stderr: "No changes to save.\n" }
  })
}

test "an undo waits while the disagreements are open in another terminal" with scenarios {
  with_choir(four_pieces, () => {
    window = ann_puts_off_a_disagreement("Handel>Haydn")
    _ = ann_edits("wait 600;keep theirs", "e\nl\n", () => {
      save_in_window(window, "Haydn>Handel")
      expect not edit_as("ann", "wait 60").stderr.contains(offered)
    })

    expect edit_as("ann", "wait 60", "s\n").stderr.starts_with(offered)
    expect shared() == four_pieces.replace("Bird", "William Byrd")
  })
}

test "the old window's draft isn't cleared away while its disagreements are unsettled"
    with scenarios {
  with_choir(four_pieces, () => {
    window = ann_puts_off_a_disagreement("Handel>Haydn")
    scenarios.move_clock(24h * 40)
    expect edit_as("ann", "wait 60", "l\n").exit_code == 0 and anns_drafts().has(window)
  })
}

test "whatever fails in a save, an undo in the window afterward isn't lost" with scenarios {
  set_time_limit(120s)
  with_choir(four_pieces, () => {
    (change, undo) = regrets[0]
    ann_is_interrupted(change)
    window = anns_drafts()[0]
    _ = simulate(() => edit_as("ann", "wait 60", "s\n"))

    save_in_window(window, undo)
    expect edit_as("ann", "wait 60", "s\n").exit_code == 0
    expect shared() == four_pieces
  })
}

test "whatever fails as a disagreement is written out, an undo afterward isn't lost"
    with scenarios {
  set_time_limit(120s)
  with_choir(four_pieces, () => {
    ann_is_interrupted("Handel>Haydn;Bird>Byrd")
    window = anns_drafts()[0]
    ben_saves("Bird>William Byrd")
    _ = simulate(() => edit_as("ann", "", "s\n"))

    save_in_window(window, "Haydn>Handel")
    expect edit_as("ann", "wait 60;keep theirs", "e\n".repeat(4)).exit_code == 0
    expect shared() == four_pieces.replace("Bird", "William Byrd")
  })
}

test "if a save is said to have failed, an undo in the same run isn't lost" with scenarios {
  set_time_limit(120s)
  with_choir(four_pieces, () => {
    ann_is_interrupted("Handel>Haydn")
    ann = simulate(() => edit_as("ann", "if Haydn;Haydn>Handel;report", "s\ne\n"))
    expect edit_as("ann", "wait 60", "s\n").exit_code == 0
    if ann.stdout == "written" { expect shared() == four_pieces }
  })
}

// Does this on the librarians' machine, without the program.
fn on_disk<T>(action: concurrent fn() -> T fails io.Error) -> T {
  main_host().run_function(() => action() catch e { panic("{e}") })
}

fn point(link: Path, target: Path) {
  on_disk(() => {
    io.remove(link)
    file_details.make_symlink(target, link)
  })
}

const add_gloria = "id: d>id: d\n\ntitle: Gloria"

test "a save goes to the file that the draft began from, wherever the link leads now"
    with scenarios {
  with_choir(four_pieces, () => {
    write_file("shared/other.txt", mass)
    point("current.txt", "/here/shared/choir.txt")
    ann = ann_edits("{add_gloria};wait 600", "", file: "current.txt", () => {
      point("current.txt", "/here/shared/other.txt")
    })

    expect ann.exit_code == 0 and shared().starts_with("{four_pieces}\ntitle: Gloria\n")
    expect read_file("shared/other.txt") == mass
    on_disk(() => {
      expect io.real_path("current.txt") == "/here/shared/other.txt"
    })
  })
}

test "whichever name on the way to the file comes to lead elsewhere, no other file gets the save"
    with scenarios {
  with_choir(four_pieces, () => {
    write_file("youth/choir.txt", four_pieces)
    point("season", "/here/shared")
    point("latest.txt", "/here/season/choir.txt")
    point("current.txt", "/here/latest.txt")

    name: Path = each("current.txt", "latest.txt", "season", "shared", "shared/choir.txt")
    is_link = not name.display().starts_with("shared")
    ann = ann_edits("{add_gloria};wait 600", "", file: "current.txt", () => {
      on_disk(() => io.rename(name, "aside"))
      point(
        name,
        if name.display().ends_with(".txt") { "/here/youth/choir.txt" } else { "/here/youth" },
      )
    })

    expect read_file("youth/choir.txt") == four_pieces
    expect ann.exit_code == if is_link { 0 } else { 1 }

    on_disk(() => {
      io.remove(name)
      io.rename("aside", name)
    })

    expect edit_as("ann", "wait 60", "s\n", "current.txt").stderr.starts_with(offered)
      == not is_link
    expect without_ids(shared()) == without_ids("{four_pieces}\ntitle: Gloria")
  })
}

fn rename_choir() {
  on_disk(() => io.rename("shared/choir.txt", "shared/library.txt"))
}

// Whether Ann was offered her correction to choir.txt for this other file.
fn was_offered_for(ann: CommandResult, file: Str) -> Bool {
  ann.stderr.contains("""
    Its file is gone.
      It began from /here/shared/choir.txt
      Editing or saving it makes it a draft of /here/{file}
    Its changes:
      changed Ave verum (composer)
    """)
}

test "a draft whose file was renamed is offered for the new name, and Enter keeps it"
    with scenarios {
  with_choir(four_pieces, () => {
    ann_is_interrupted("Bird>Byrd")
    draft = draft_path(anns_drafts()[0]).display()
    rename_choir()

    missing = edit_as("ann", "")
    expect missing.exit_code == 2 and missing.stderr.contains("no such file or folder")
    expect missing.stderr.contains(draft)

    expect was_offered_for(
      edit_as("ann", "wait 60", "\n", "shared/library.txt"),
      "shared/library.txt",
    )
    expect read_file("shared/library.txt") == four_pieces

    expect was_offered_for(edit_as("ann", "", "s\n", "shared/library.txt"), "shared/library.txt")
    expect read_file("shared/library.txt") == four_pieces.replace("Bird", "Byrd")
    expect read_file("shared/choir.txt") is none
    expect edit_as("ann", "wait 60", file: "shared/library.txt")
      == CommandResult { stderr: "No changes to save.\n" }
  })
}

test "a draft whose file was copied is only offered for its own" with scenarios {
  with_choir(four_pieces, () => {
    ann_is_interrupted("Bird>Byrd")
    write_file("shared/library.txt", four_pieces)
    ann = edit_as("ann", "wait 60", "s\n", "shared/library.txt")
    expect ann.stderr.starts_with("You also have") and ann.stderr.lines().size == 2
    expect read_file("shared/library.txt") == four_pieces
    expect edit_as("ann", "wait 60").stderr.starts_with(offered)
  })
}

// The ways in which the file can leave its path, and where it ends up.
table Departure       | new_path: Str {
  renamed             | "shared/library.txt"
  folder_renamed      | "moved/choir.txt"
  link_left           | "shared/library.txt"
  broken_link_left    | "shared/library.txt"
  folder_in_its_place | "shared/library.txt"
}

fn depart(how: Departure) {
  if how is not :folder_renamed { rename_choir() }
  match how {
    :renamed => {}
    :folder_renamed => on_disk(() => io.rename("shared", "moved"))
    :link_left => point("shared/choir.txt", "/here/shared/library.txt")
    :broken_link_left => point("shared/choir.txt", "/here/shared/nothing.txt")
    :folder_in_its_place => on_disk(() => io.make_folders("shared/choir.txt"))
  }
}

test "however its file went, a draft only becomes another file's if the librarian chooses that"
    with scenarios {
  with_choir(four_pieces, () => {
    ann_is_interrupted("Bird>Byrd")
    how = each(Departure.all)
    depart(how)

    answer = each("", "\n", "l\n", "e\n", "s\n", "discard\n")
    expect was_offered_for(edit_as("ann", "exit 1", answer, how.new_path), how.new_path)
    expect read_file(how.new_path)
      == if answer == "s\n" { four_pieces.replace("Bird", "Byrd") } else { "{four_pieces}" }

    // With a file at the old path again, it shows whose draft this is now.
    on_disk(() => io.remove("shared/choir.txt"))
    write_file("shared/choir.txt", four_pieces)
    expect edit_as("ann", "wait 60").stderr.contains(offered) == ["", "\n", "l\n"].has(answer)
    expect edit_as("ann", "wait 60", file: how.new_path).stderr.contains(offered)
      == (answer == "e\n")
  })
}

test "a draft whose file is gone isn't done with just because another file has its changes"
    with scenarios {
  with_choir(four_pieces, () => {
    ann_is_interrupted("Bird>Byrd")
    rename_choir()
    write_file("shared/youth.txt", four_pieces.replace("Bird", "Byrd"))
    expect was_offered_for(edit_as("ann", "wait 60", "\n", "shared/youth.txt"), "shared/youth.txt")
    expect was_offered_for(
      edit_as("ann", "wait 60", file: "shared/library.txt"),
      "shared/library.txt",
    )
  })
}

test "a draft can't become that of a file that isn't a repertoire" with scenarios {
  with_choir(four_pieces, () => {
    ann_is_interrupted("Bird>Byrd")
    rename_choir()
    write_file("shared/minutes.txt", "scribble")
    expect edit_as("ann", "", "s\n", "shared/minutes.txt").exit_code == 2
    expect was_offered_for(
      edit_as("ann", "wait 60", file: "shared/library.txt"),
      "shared/library.txt",
    )
  })
}

test "an undo still waits behind its disagreements after the file is renamed" with scenarios {
  with_choir(four_pieces, () => {
    save_in_window(ann_puts_off_a_disagreement("Handel>Haydn"), "Haydn>Handel")
    rename_choir()
    ann = edit_as("ann", "keep theirs", "e\ns\n", "shared/library.txt")
    expect ann.exit_code == 0 and ann.stderr.count("Its file is gone.") == 2
    expect read_file("shared/library.txt") == four_pieces.replace("Bird", "William Byrd")
  })
}

test "a missing file's draft is named however the file is, and no other file's is" with scenarios {
  with_choir(four_pieces, () => {
    point("current.txt", each("shared/choir.txt", "/here/shared/choir.txt"))
    point("season", "shared")
    ann_is_interrupted("Bird>Byrd")
    draft = draft_path(anns_drafts()[0]).display()
    depart(each(:renamed, :folder_renamed, :broken_link_left))

    path = each(
      "./shared/choir.txt",
      "/here/shared/choir.txt",
      "current.txt",
      "season/choir.txt",
      "choir.txt",
    )
    ann = edit_as("ann", "", file: path)
    expect ann.exit_code == 2 and ann.stderr.contains(draft) == (path != "choir.txt")
  })
}

// What Ann's next run lists when it offers her draft.
fn listed_in_offer() -> List<Text> {
  (offer, _) = edit_as("ann", "wait 60").stderr.cut_text("[e]dit")
  offer.lines().filter_map(line => line.strip_prefix("  ")).map(line => copy line)
}

test "a draft with a half-typed line is offered with its other changes, and can't be saved"
    with scenarios {
  with_choir(four_pieces, () => {
    ann_is_interrupted("Bird>Byrd;{add_gloria};id: b>compo\nid: b")
    mistake = "expected `field: value`. For a remark, write `note: ...`."
    expect listed_in_offer()
      == ["Line 12 of the draft: {mistake}", "changed Ave verum (composer)", "added Gloria"]

    ann = edit_as("ann", "", "s\n")
    expect ann.exit_code == 1 and ann.stderr.contains("Line 12 of your draft: {mistake}")
    expect shared() == four_pieces
  })
}

test "a draft of disagreements is offered with what's disputed, and its other changes"
    with scenarios {
  with_choir(four_pieces, () => {
    _ = ann_puts_off_a_disagreement(add_gloria)
    expect listed_in_offer()[1..] == ["still disputed: Ave verum", "added Gloria"]
  })
}

test "however a line is spoiled, the other changes are listed, and only real deletions"
    with scenarios {
  with_choir(four_pieces, () => {
    ann_is_interrupted("")
    text = "title: Gloria\n\n{ave}\n{locus}\n{lamb}"
    var lines = text.lines().map(line => copy line.bytes)

    // These are the lines of Locus iste, and the blank ones around it.
    at = each(5..=9)
    (kept, ending) = (each(0..=lines[at].size), each("".bytes, "?".bytes, "\n".bytes, [u8(0xe9)]))
    lines[at] = concat([lines[at][..kept], ending])
    spoiled = lines.join("\n".bytes)
    is_readable = (records.parse(spoiled, "").size >= 0) catch _ { false }
    if is_readable { return }

    write_draft(anns_drafts()[0], spoiled)
    listed = listed_in_offer()
    expect listed[0].starts_with("Line ") and listed.has("added Gloria")

    // A scrap on its own, with neither a title nor an id, could be what's left of any piece.
    is_scrap = at == 6 and 1 <= kept <= "title: ".size and ending == "\n".bytes
    expect listed.filter(item => item.contains("deleted") or item.contains("Zadok")) == [
      if is_scrap {
        "can't find Zadok, which may be in an unreadable part"
      } else {
        "deleted Zadok"
      },
    ]
  })
}

test "a piece that may be in the unreadable part isn't called deleted" with scenarios {
  with_choir(four_pieces, () => {
    ann_is_interrupted("\n{locus}>{each("\ntitle: Os\nid b\n", "\ntitl\n", "title Locus\nid b\n")}")
    expect listed_in_offer()[1..] == ["can't find Locus iste, which may be in an unreadable part"]
  })
}

test "every change beside a mistake is listed, however many there are" with scenarios {
  with_choir("{locus}\n" + "{new_piece}\n".repeat(25), () => {
    ann_is_interrupted("Hayden>Haydn;Bruckner>Bruckner\ncompo")
    expect listed_in_offer()[1..] == List.filled(25, "changed Mass (composer)")
  })
}

test "each kind of disagreement is named until it's settled, and hides no deletion" with scenarios {
  with_choir(four_pieces, () => {
    (anns, bens, title) = each(
      ("Bruckner>A. Bruckner", "Bruckner>Anton", "Locus iste"),
      ("Locus>Os", "Locus>Hic", "Os iste / Hic iste"),
      ("Bruckner>A. Bruckner", "drop Locus", "Locus iste"),
      ("drop Locus", "Bruckner>Anton", "Locus iste"),
    )
    _ = ann_edits("Bird>Byrd;drop Zadok;{anns};wait 600", "", () => ben_saves("Bird>W;{bens}"))
    rest = ["still disputed: {title}", "deleted Zadok"]
    listed = listed_in_offer()
    expect listed[1] == "still disputed: Ave verum" and listed[2..] == rest

    for name in anns_drafts() {
      both = "{records.mine_marker}\ncomposer: Byrd\n=======\ncomposer: W\n{records.theirs_marker}"
      write_draft(name, read_draft(name).replace(both, "composer: W"))
    }

    expect listed_in_offer()[1..] == rest
  })
}

test "what a window saves while its draft is on offer isn't discarded unseen" with scenarios {
  with_choir(four_pieces, () => {
    ann_is_interrupted("Bird>Byrd")
    ann = start_command(command("ann", "wait 60"))
    _ = tasks.sleep(1m)
    save_in_window(anns_drafts()[0], "Locus>Os")
    ann.type_text("discard\n")
    expect ann.wait_for_exit(5m) == 0
    expect listed_in_offer() == ["changed Ave verum (composer)", "changed Os iste (title)"]
  })
}

const byrds_loans = "borrowed: Ann, 2 copies\nborrowed: Ben, 1 copy\n"

const library = """
  title: Ave verum
  composer: Byrd
  copies: 40
  {byrds_loans}id: a

  title: Ave verum
  composer: Mozart
  copies: 5
  id: m

  title: The Lamb
  borrowed: the altos
  borrowed: Lee, Jo, 1
  borrowed: ann, 1 copy
  borrowed: LEE,  Jo, 2 copies
  id: c

  title: Zadok
  id: d

  """

fn desk(options: Str) -> CommandResult { run_command("HOME=/home/ann shared/choir.txt {options}") }

fn expect_prints(options: Str, lines: Str) {
  expect desk(options) == CommandResult { stdout: "{lines}\n" }
}

const all_loans = """
  Ave verum (Byrd): 3 out, 37 on the shelf
    Ann, 2 copies
    Ben, 1 copy
  The Lamb: 4 out
    Lee, Jo, 3 copies
    ann, 1 copy
    not counted: the altos
  """

test "loans are listed by piece, or for one borrower" with scenarios {
  with_choir(library, () => {
    edit_by_hand("id: d\n>")
    before = shared()
    expect_prints("--loans", all_loans)
    expect_prints("--loans --to ANN", "Ave verum (Byrd): 2 copies\nThe Lamb: 1 copy")
    expect desk("--loans --to {each("Zoe", "'the altos'")}") == CommandResult {}
    expect shared() == before
  })
}

test "listing loans doesn't wait for the lock" with scenarios {
  with_choir(library, () => {
    _ = tasks.all(
      () => hold_lock(1h),
      () => {
        _ = tasks.sleep(1s)
        began = Clock.monotonic()
        expect_prints("--loans", all_loans)
        expect Clock.monotonic() - began < 1s
      },
    )
  })
}

test "a piece with only uncounted loans is listed, and can't control the terminal" with scenarios {
  with_choir("title: A\u{1b}\nborrowed: B\u{1b}", () => {
    expect_prints("--loans", "A\u{fffd}: 0 out\n  not counted: B\u{fffd}")
  })
}

test "lending and returning leave one line, with the first one's place and spelling"
    with scenarios {
  with_choir(library, () => {
    expect_prints("--lend a --to ann --copies 3", "Ave verum (Byrd): 6 out, 34 on the shelf")
    expect_prints("--return a --from Ben", "Ave verum (Byrd): 5 out, 35 on the shelf")
    expect_prints("--return 'the lamb' --from 'lee, jo' --copies 2", "The Lamb: 2 out")
    expect shared()
      == library
        .replace(byrds_loans, "borrowed: Ann, 5 copies\n")
        .replace("Jo, 1\n", "Jo, 1 copy\n")
        .replace("borrowed: LEE,  Jo, 2 copies\n", "")
  })
}

test "a new borrower goes last, and returning everything leaves no line" with scenarios {
  with_choir(library, () => {
    (id, lent) = each(("c", "The Lamb: 10003 out"), ("d", "Zadok: 9999 out"))
    expect_prints("--lend {id} --to ' Al, 2 ' --copies 9999", lent)
    expect shared() == library.replace("id: {id}", "borrowed: Al, 2, 9999 copies\nid: {id}")
    expect desk("--return {id} --from 'al,  2'").exit_code == 0 and shared() == library
  })
}

test "a refusal says why, and leaves the file unchanged to the byte" with scenarios {
  with_choir(library, () => {
    (options, why) = each(
      ("--lend 'Ave verum' --to Cy", "\n  Ave verum (Byrd), id: a\n  Ave verum (Mozart), id: m\n"),
      ("--lend m --to Cy --copies 6", "5 on the shelf"),
      ("--lend m --to Cy --copies 0", "--copies"),
      ("--lend m --to Cy --copies two", "--copies"),
      ("--lend c --to Cy --copies 10000", "--copies"),
      ("--lend c --to Ann --copies 9999", "can't be above 9999"),
      ("--lend Gloria --to Cy", "No piece"),
      ("--lend Lamb --to Cy", "No piece"),
      ("--lend m", "needs --to"),
      ("--lend m --to 'Cy\nid: x'", "control character"),
      ("--lend m --to 'Cy\t'", "control character"),
      ("--lend m --to ' \u{a0}'", "blank"),
      ("--lend m --to Cy --to Di", "twice"),
      ("--lend m --to Cy --from Di", "go together"),
      ("--lend m --to Cy --return a --from Ann", "only one"),
      ("--lend m --to Cy --create", "only one"),
      ("--return a --from Ann --copies 3", "only has 2 copies"),
      ("--return a --from Ann --copies -1", "--copies"),
      ("--return a --from Cy", "has no copies"),
      ("--return c --from 'the altos'", "has no copies"),
      ("--return c --from ''", "blank"),
      ("--return a", "go together"),
      ("--return a --from Ann --to Cy", "--to goes with"),
      ("--loans --create", "only one"),
      ("--loans --to ''", "blank"),
      ("--loans --copies 1", "--copies goes with"),
      ("--to Cy", "--to goes with"),
    )

    // Any save would tidy this, and give it an id.
    edit_by_hand("title: Zadok\nid: d>Title:Zadok")
    before = shared()
    refused = desk(options)
    expect refused.exit_code == 2 and refused.stdout == "" and refused.stderr.contains(why)
    expect shared() == before
  })
}

test "an id comes before a title, and one that was only listed can be used" with scenarios {
  with_choir(library, () => {
    edit_by_hand("id: d>id: d\n\ntitle: m\n\ntitle: Zadok\ncomposer: Handel")
    listed = desk("--lend zadok --to Cy").stderr.words().last() else panic("nothing was listed")
    expect_prints("--lend {listed} --to Cy", "Zadok (Handel): 1 out")
    expect_prints("--lend m --to Cy", "Ave verum (Mozart): 1 out, 4 on the shelf")
  })
}

test "a return can't leave more than a line can count" with scenarios {
  with_choir(library, () => {
    edit_by_hand("id: d>borrowed: Cy, 9999\nborrowed: Cy, 2\nid: d")
    expect desk("--return d --from Cy --copies 1").exit_code == 2
    expect_prints("--return d --from Cy --copies 2", "Zadok: 9999 out")
  })
}

const loan_commands = ["--loans", "--lend a --to Cy", "--return a --from Ann"]

test "the loan commands leave drafts alone" with scenarios {
  with_choir(library, () => {
    ann_is_interrupted("Zadok>Zadok the Priest")
    before = anns_drafts()
    result = desk(each(loan_commands))
    expect result.exit_code == 0 and result.stderr == "" and anns_drafts() == before
    expect edit_as("ann", "wait 60", "l\n").stderr.starts_with(offered)
  })
}

test "the loan commands refuse a file that's damaged or missing" with scenarios {
  with_choir(library, () => {
    options = each(loan_commands)
    write_file("shared/choir.txt", "scribble")
    result = desk(options)
    expect result.exit_code == 2 and result.stderr.contains("Line 1 of shared/choir.txt")
    expect run_command("shared/new.txt {options}").exit_code == 2
    expect shared() == "scribble" and read_file("shared/new.txt") is none
  })
}

test "a loan command counts once, wherever in it another one runs" with scenarios {
  set_time_limit(120s)
  with_choir(library, () => {
    (first, second) = each(
      ("--lend m --to Cy --copies 3", "--lend m --to Di --copies 3"),
      ("--lend m --to Cy", "--lend m --to Cy"),
      ("--return a --from Ben", "--return a --from Ben"),
      ("--return a --from Ann", "--lend a --to Ann"),
    )
    scenarios.check_concurrent("shared/choir.txt {first}", "shared/choir.txt {second}")
  })
}

test "whatever fails in a lending, one that was saved doesn't pass for a refusal" with scenarios {
  set_time_limit(120s)
  with_choir(library, () => {
    result = simulate(() => desk("--lend a --to Ann"))
    if shared() == library {
      expect result.exit_code != 0 and result.stdout == ""
    } else {
      expect shared() == library.replace("Ann, 2", "Ann, 3")
      expect result.exit_code != 2 or result.stderr.contains("Check --loans")
    }
  })
}

fn someone_runs(options: Str) { expect desk(options).exit_code == 0 }

test "a loan in the editor merges with a lending and a return" with scenarios {
  with_choir(library, () => {
    retitle = "verum\ncomposer: Byrd>verum corpus\ncomposer: Byrd"
    ann = ann_edits("id: a>borrowed: Di, 4\nid: a;{retitle};wait 600", "", () => {
      someone_runs("--return a --from Ben")
      someone_runs("--lend a --to Cy")
    })

    listed = "  changed Ave verum corpus (title, borrowed): Di from 0 to 4\n"
    expect ann == CommandResult { stderr: "Saved.\n{listed}" }
    expect shared()
      == edited(library, retitle).replace("Ben, 1 copy", "Cy, 1 copy\nborrowed: Di, 4")
    expect desk("--loans").stdout.starts_with("Ave verum corpus (Byrd): 7 out, 33 on the shelf\n")
  })
}

test "a late save in an open window doesn't bring back a loan that was returned" with scenarios {
  with_choir(library, () => {
    expect edit_as("ann", "id: a>borrowed: Di, 4\nid: a").exit_code == 0
    someone_runs("--return a --from Di")
    save_in_window(anns_drafts()[0], "id: a>borrowed: Ed, 1\nid: a")
    expect edit_as("ann", "wait 60", "s\n").exit_code == 0
    expect shared() == library.replace("id: a", "borrowed: Ed, 1\nid: a")
  })
}

test "a disagreement about one loan shows only that one twice" with scenarios {
  with_choir(library, () => {
    ann = ann_edits("Ann, 2>Ann, 3;wait 600", "l\n", () => {
      someone_runs("--return a --from Ann")
      someone_runs("--lend a --to Cy")
    })

    others = "borrowed: Ben, 1 copy\nborrowed: Cy, 1 copy\n"
    expect ann.stderr.starts_with("Nothing is saved yet.")
    expect shared() == library.replace(byrds_loans, others)

    both = """
      #| You and someone else each changed the loan to Ann. It was: Ann, 2 copies
      <<<<<<< yours
      borrowed: Ann, 3 copies
      =======
      #| (deleted)
      >>>>>>> theirs
      """
    expect kept_draft(ann).ends_with(library.replace(byrds_loans, "{both}\n{others}"))

    expect edit_as("ann", "keep theirs", "e\n").exit_code == 0
    expect shared() == library.replace(byrds_loans, others)
  })
}

test "lending too many in the editor is saved with one warning" with scenarios {
  with_choir(library, () => {
    ann = ann_edits("id: m>borrowed: Di, 3 copies\nid: m;wait 600", "", () => {
      someone_runs("--lend m --to Cy --copies 3")
    })

    warning = "Warning: Ave verum (Mozart): 6 out, but only 5 owned\n"
    listed = "  changed Ave verum (borrowed): Di from 0 to 3\n"
    expect ann == CommandResult { stderr: "Saved.\n{listed}{warning}" }
    expect edit_as("ann", "id: m>shelf: 4\nid: m")
      == CommandResult { stderr: "Saved.\n  changed Ave verum (shelf)\n" }
    expect desk("--lend m --to Ed").exit_code == 2
    expect_prints("--return m --from Di", "Ave verum (Mozart): 3 out, 2 on the shelf")
  })
}

test "a piece that's over its limit can be returned a copy at a time" with scenarios {
  with_choir(library, () => {
    edit_by_hand("copies: 40>copies: 1")
    expect_prints("--return a --from Ann --copies 1", "Ave verum (Byrd): 2 out, but only 1 owned")
  })
}

const byrds_borrowers = "  Ave verum (Byrd): Ann, 2 copies; Ben, 1 copy\n"

test "deleting a piece with loans has to be confirmed, even after a crash" with scenarios {
  with_choir(library, () => {
    ann = edit_as("ann", "drop Byrd;wait 60", each("", "\n"))
    expect ann.exit_code == 1 and ann.stderr.contains(byrds_borrowers) and shared() == library
    expect edit_as("ann", "", "s\n").exit_code == 1 and shared() == library
    expect edit_as("ann", "", "s\ns\n").exit_code == 0 and shared() == edited(library, "drop Byrd")
  })
}

test "deleting a piece with no loans isn't a question" with scenarios {
  with_choir(library, () => {
    if each(true, false) { edit_by_hand("id: d>borrowed: the basses\nid: d") }
    expect edit_as("ann", "drop Zadok") == CommandResult { stderr: "Saved.\n  deleted Zadok\n" }
  })
}

test "one question covers deleting most pieces, and names every borrower" with scenarios {
  with_choir("title: A\nborrowed: Cy, 1\n\n".repeat(12), () => {
    ann = edit_as("ann", "drop Cy", "s\n")
    expect ann.exit_code == 0 and ann.stderr.count("  A: Cy, 1 copy\n") == 12 and shared() == ""
  })
}

test "deleting a piece that was lent meanwhile is a disagreement, and is then confirmed"
    with scenarios {
  with_choir(library, () => {
    ann = ann_edits(insisting("drop Zadok"), "e\n", () => someone_runs("--lend d --to Cy"))
    expect ann.exit_code == 1 and ann.stderr.contains("  Zadok: Cy, 1 copy\n")
    expect shared() == library.replace("id: d", "borrowed: Cy, 1 copy\nid: d")
  })
}

test "whatever fails in saving a loan, it counts once beside a later lending, and can be undone"
    with scenarios {
  set_time_limit(120s)
  with_choir(library, () => {
    dis = "borrowed: Di, 4\n"
    ann_is_interrupted("id: a>{dis}id: a")
    window = anns_drafts()[0]
    _ = simulate(() => edit_as("ann", "wait 60", "s\n"))
    someone_runs("--lend a --to Cy")

    is_undone = each(true, false)
    if is_undone { save_in_window(window, "{dis}>") }
    expect edit_as("ann", "wait 60", "s\n").exit_code == 0
    expect shared().count(dis) == if is_undone { 0 } else { 1 }
    expect shared().replace(dis, "") == library.replace("id: a", "borrowed: Cy, 1 copy\nid: a")
  })
}

const mozart = "title: Ave verum\ncomposer: Mozart\ncopies: 5\nborrowed: Ben, 2 copies\nid: m\n"

const namesakes = """
  title: Ave verum
  composer: Byrd
  copies: 40
  {byrds_loans}id: a

  title: Zadok
  id: d

  {mozart}
  title: AVE VERUM
  id: e

  """

test "nothing is asked if an id is given, or only one piece fits" with scenarios {
  with_choir(namesakes, () => {
    (options, line) = each(
      ("--return 'ave verum' --from Ann", "Ave verum (Byrd): 1 out, 39 on the shelf"),
      ("--lend m --to Cy", "Ave verum (Mozart): 3 out, 2 on the shelf"),
      ("--lend zadok --to Cy", "Zadok: 1 out"),
    )
    result = run_command("shared/choir.txt {options}", has_terminal: each(true, false))
    expect result.exit_code == 0 and result.stdout.lines() == [line] and result.stderr == ""
  })
}

test "a return that no piece fits is refused without a question" with scenarios {
  with_choir(namesakes, () => {
    (piece, why) = each(
      ("'ave verum'", "Zoe has no copies of any piece with that title."),
      ("zadok", "Zoe has no copies of Zadok."),
      ("m", "Zoe has no copies of Ave verum (Mozart)."),
      ("Gloria", "No piece has the id or title \"Gloria\"."),
    )
    edit_by_hand("id: e>borrowed: Zoe\nid: e\n\ntitle: m\nborrowed: Zoe, 1")
    before = shared()
    line = "shared/choir.txt --return {piece} --from Zoe"
    result = run_command(line, has_terminal: each(true, false))
    expect (result.stdout + result.stderr).trim() == "repertoire: {why}"
    expect result.exit_code == 2 and shared() == before
  })
}

const use_an_id = """
  repertoire: Several pieces have that title. Use the id of the one that you mean:
    Ave verum (Byrd), id: a
    Ave verum (Mozart), id: m

  """

test "without a terminal, the pieces that fit are listed, and input picks none" with scenarios {
  with_choir(namesakes, () => {
    (options, stderr) = each(
      ("--lend 'ave verum' --to Cy", "{use_an_id}  AVE VERUM, id: e\n"),
      ("--return 'ave verum' --from ben", "{use_an_id}"),
    )
    result = run_command("shared/choir.txt {options}", input: "2\n")
    expect result == CommandResult { exit_code: 2, stderr } and shared() == namesakes
  })
}

const lend_to_cy = "--lend 'ave verum' --to Cy"
const return_from_ben = "--return 'ave verum' --from ben"
const which_number = "Which number, or Enter for none? "

const bens_two = """
  Several pieces have that title:
    1. Ave verum (Byrd): 3 out, 37 on the shelf, id: a
    2. Ave verum (Mozart): 2 out, 3 on the shelf, id: m

  """

const all_three = "{bens_two}  3. AVE VERUM: 0 out, id: e\n"

fn screen(process: HostProcess) -> Text { process.terminal_output().replace("\r\n", "\n") }

// Starts a command on a terminal, with its standard output apart, and waits for its question.
fn at_question(options: Str, file: Str = "shared/choir.txt") -> HostProcess {
  process = start_command("{file} {options}", has_piped_output: true, has_terminal: true)
  expect scenarios.becomes_true(1s, () => screen(process).ends_with(which_number))
  process
}

fn expect_picks(process: HostProcess, answer: Str, line: Str) {
  process.type_text("{answer}\r")
  expect process.wait_for_exit(1s) == 0 and process.stdout() == "{line}\n"
}

fn expect_refuses(process: HostProcess, answer: Str, why: Str) {
  before = shared()
  process.type_text("{answer}\r")
  expect process.wait_for_exit(1s) == 2 and process.stdout() == "" and shared() == before
  expect screen(process).split_text(which_number).list() is [_, reply] and reply.contains(why)
}

test "a number picks the piece to lend, and nothing else changes" with scenarios {
  with_choir(namesakes, () => {
    asked = at_question("{lend_to_cy} --copies 2")
    expect screen(asked) == all_three + which_number
    expect_picks(asked, "2", "Ave verum (Mozart): 4 out, 1 on the shelf")
    expect shared() == namesakes.replace("id: m", "borrowed: Cy, 2 copies\nid: m")
  })
}

test "any other answer repeats the question's last line" with scenarios {
  with_choir(namesakes, () => {
    asked = at_question(lend_to_cy)
    expect_picks(asked, "0\r4\rm\r 3 ", "AVE VERUM: 1 out")
    expect screen(asked) == all_three + which_number.repeat(4)
    expect shared() == namesakes.replace("id: e", "borrowed: Cy, 1 copy\nid: e")
  })
}

test "a blank answer, or the end of input, changes nothing" with scenarios {
  with_choir(namesakes, () => {
    // Any save would tidy this, and give it an id.
    edit_by_hand("title: Zadok\nid: d>Title:Zadok")
    before = shared()
    asked = at_question(each([lend_to_cy, return_from_ben]))
    keys = each("\r", "  \r", "")
    if keys == "" { asked.close_input() } else { asked.type_text(keys) }
    expect asked.wait_for_exit(1s) == 2 and asked.stdout() == "" and shared() == before
    expect screen(asked).ends_with("repertoire: Nothing was changed.\n")
  })
}

test "a refusal of the piece that was picked ends the command" with scenarios {
  with_choir(namesakes, () => {
    expect_refuses(at_question("{lend_to_cy} --copies 4"), "2", "3 on the shelf")
  })
}

test "a return only lists the pieces that the borrower has" with scenarios {
  with_choir(namesakes, () => {
    asked = at_question(return_from_ben)
    expect screen(asked) == bens_two + which_number
    expect_picks(asked, "2", "Ave verum (Mozart): 0 out, 5 on the shelf")
    expect shared() == namesakes.replace("borrowed: Ben, 2 copies\n", "")
  })
}

test "piped input isn't asked, even if errors go to a terminal" with scenarios {
  with_choir(namesakes, () => {
    piped = start_command("shared/choir.txt {lend_to_cy}", piped_input: "2\n", has_terminal: true)
    expect piped.wait_for_exit(1s) == 2 and shared() == namesakes
    expect screen(piped) == "{use_an_id}  AVE VERUM, id: e\n"
  })
}

test "the question lists every piece that fits, and can't control the terminal" with scenarios {
  with_choir(namesakes, () => {
    glorias = List.filled_by(12, at => "title: Gloria\ncomposer: \u{1b}{at + 1}\nid: g{at + 1}\n")
    write_file("shared/choir.txt", glorias.join("\n"))
    asked = at_question("--lend gloria --to Cy")
    expect screen(asked).contains("\n  12. Gloria (\u{fffd}12): 0 out, id: g12\n")
    expect_picks(asked, "12", "Gloria (\u{fffd}12): 1 out")
  })
}

test "an open question blocks nobody, and its answer counts what was lent meanwhile"
    with scenarios {
  with_choir(namesakes, () => {
    [cy, di, ed] = ["Cy", "Di", "Ed"].map(name => at_question("--lend 'ave verum' --to {name}"))
      else panic("three were asked")
    someone_runs("--lend m --to Flo")
    expect_picks(di, "2", "Ave verum (Mozart): 4 out, 1 on the shelf")
    expect_picks(cy, "2", "Ave verum (Mozart): 5 out, 0 on the shelf")
    expect_refuses(ed, "2", "0 on the shelf")
  })
}

test "a number means the piece that was listed, however it's been moved or retitled"
    with scenarios {
  with_choir(namesakes, () => {
    asked = at_question(lend_to_cy)
    title = each("Ave verum", "Ave verum corpus")
    others = edited(namesakes, "drop Mozart")
    sorted = "{mozart.replace("Ave verum", title)}\n{others}"
    write_file("shared/choir.txt", sorted)
    expect_picks(asked, "2", "{title} (Mozart): 3 out, 2 on the shelf")
    expect shared() == sorted.replace("id: m", "borrowed: Cy, 1 copy\nid: m")
  })
}

test "no other piece stands in for a picked one that's gone, even with its id for a title"
    with scenarios {
  with_choir(namesakes, () => {
    asked = at_question(each([lend_to_cy, return_from_ben]))
    edit_by_hand("{mozart}>title: {each("m", "Ave verum")}\nborrowed: Ben, 1\nid: x\n")
    expect_refuses(asked, "2", "can't be found")
  })
}

test "a picked loan that was returned meanwhile doesn't return the other one" with scenarios {
  with_choir(namesakes, () => {
    asked = at_question(return_from_ben)
    someone_runs("--return m --from Ben")
    expect_refuses(asked, "2", "ben has no copies of Ave verum (Mozart).")
  })
}

test "a pick goes to the file that was listed, wherever the link leads now" with scenarios {
  with_choir(namesakes, () => {
    write_file("shared/other.txt", namesakes)
    point("shared/link.txt", "choir.txt")
    asked = at_question(lend_to_cy, "shared/link.txt")
    point("shared/link.txt", "other.txt")
    expect_picks(asked, "3", "AVE VERUM: 1 out")
    expect shared().contains("Cy, 1 copy") and read_file("shared/other.txt") == namesakes
  })
}

const twins = "title: Gloria\n\ntitle: Gloria\n"

test "a piece with no id can be picked, even if a save gives it one meanwhile" with scenarios {
  with_choir("{twins}\ntitle: Gloria\nkey: D\n\ntitle: Zadok", () => {
    asked = at_question("--lend gloria --to Cy")
    edit_by_hand("key: D>key: G")
    if each(true, false) { someone_runs("--lend zadok --to Di") }
    at = each(0, 1)
    expect_picks(asked, "{at + 1}", "Gloria: 1 out")
    expect shared().split_text("\n\n").list().find_where(piece => piece.contains("Cy")) == at
  })
}

test "a pick doesn't pass to a twin with no id when the picked one is changed by hand"
    with scenarios {
  with_choir(twins, () => {
    asked = at_question("--lend gloria --to Cy")
    edit_by_hand("Gloria\n\n>Gloria\ncomposer: Vivaldi\n\n")
    if each(true, false) {
      expect_picks(at_question("--lend gloria --to Di"), "2", "Gloria: 1 out")
    }

    expect_refuses(asked, "1", "can't be found")
  })
}

test "a pick doesn't pass to a piece that's given the id of the deleted one" with scenarios {
  with_choir("title: Gloria\n", () => {
    someone_runs("--lend gloria --to Di")
    write_file("shared/choir.txt", "{shared()}\ntitle: Gloria\n")
    asked = at_question("--lend gloria --to Cy")
    edit_by_hand("drop Di")
    expect_refuses(asked, "1", "can't be found")
  })
}

const anns_loan = "borrowed: Ann, 2 copies\n"
const respell_ann = "Ann, 2>Anne, 2"
const delete_anns_loan = "{anns_loan}>"

// The draft that a run said it had kept.
fn kept_draft(ann: CommandResult) -> Text {
  path = ann.stderr.words().last() else panic("the draft wasn't named")
  text_of(path)
}

// Ann makes a change while someone else does, and puts off their disagreement. Returns its draft.
fn ann_is_asked_about(change: Str, meanwhile: concurrent fn()) -> Text {
  ann = ann_edits("{change};wait 600", "", () => {
    meanwhile()
    write_file("theirs.txt", shared())
  })

  expect ann.exit_code == 1 and ann.stderr.starts_with("Nothing is saved yet.")
  expect shared() == text_of("theirs.txt")
  kept_draft(ann)
}

fn ann_keeps(side: Side) {
  expect edit_as("ann", "keep {side.name}", "e\n").exit_code == 0
}

fn advice_in(draft: Str) -> Text {
  draft.lines().filter(line => line.starts_with(records.advice_mark)).join("\n")
}

fn both_sides(mine: Str, theirs: Str) -> Text {
  "{records.mine_marker}\n{mine}{records.divider}\n{theirs}{records.theirs_marker}\n"
}

const annes_loan = "borrowed: Anne, 2 copies\n"

test "respelling a loan that was returned meanwhile is a disagreement" with scenarios {
  with_choir(namesakes, () => {
    draft = ann_is_asked_about(respell_ann, () => someone_runs("--return a --from Ann"))
    expect draft.contains("{both_sides(annes_loan, "")}borrowed: Ben, 1 copy\nid: a")
    expect advice_in(draft).contains("Ann, 2 copies")

    ann_keeps(:theirs)
    expect shared() == namesakes.replace(anns_loan, "")
    expect desk("--loans").stdout.starts_with("Ave verum (Byrd): 1 out, 39 on the shelf\n")
  })
}

test "deleting a loan that was respelled meanwhile is a disagreement" with scenarios {
  with_choir(namesakes, () => {
    draft = ann_is_asked_about(delete_anns_loan, () => ben_saves(respell_ann))
    expect draft.contains(both_sides("", annes_loan)) and advice_in(draft).contains("Ann, 2 copies")
    ann_keeps(:mine)
    expect shared() == namesakes.replace(anns_loan, "")
  })
}

test "a loan that's respelled in two ways counts once, whichever is kept" with scenarios {
  with_choir(namesakes, () => {
    _ = ann_is_asked_about(respell_ann, () => ben_saves("Ann, 2>Ann Lee, 2"))
    (side, name) = each((Side.mine, "Anne"), (Side.theirs, "Ann Lee"))
    ann_keeps(side)
    expect desk("--loans").stdout.lines()[..4].sorted() == [
      "  {name}, 2 copies",
      "  Ben, 1 copy",
      "Ave verum (Byrd): 3 out, 37 on the shelf",
      "Ave verum (Mozart): 2 out, 3 on the shelf",
    ]
  })
}

test "moving a loan that was returned meanwhile is a disagreement" with scenarios {
  with_choir(namesakes, () => {
    move = "{delete_anns_loan};id: m>{anns_loan}id: m"
    draft = ann_is_asked_about(move, () => someone_runs("--return a --from Ann"))
    expect draft.contains("borrowed: Ben, 2 copies\n{records.advice_mark}")
    ann_keeps(:theirs)
    expect shared() == namesakes.replace(anns_loan, "")
  })
}

test "mending an uncounted loan that was deleted meanwhile is a disagreement" with scenarios {
  with_choir(namesakes, () => {
    edit_by_hand("Ann, 2>Ann 2")
    draft = ann_is_asked_about("Ann 2>Ann, 2", () => ben_saves("borrowed: Ann 2 copies\n>"))
    expect advice_in(draft).contains("Ann 2 copies")
    ann_keeps(:theirs)
    expect shared() == namesakes.replace(anns_loan, "")
  })
}

test "a loan that can't be one that we both took away isn't a question" with scenarios {
  with_choir(namesakes, () => {
    cys_loan = "borrowed: Cy, 1 copy\n"
    (anns, theirs, byrds, zadoks) = each(
      ("{delete_anns_loan};id: d>{cys_loan}id: d", "", "borrowed: Ben, 1 copy\n", "{cys_loan}"),
      ("{respell_ann}", "respell", "{annes_loan}borrowed: Ben, 1 copy\n", ""),
      ("{respell_ann}", "lend", "{annes_loan}{cys_loan}", ""),
    )
    ann = ann_edits("{anns};wait 600", "", () => {
      if theirs == "respell" {
        ben_saves(respell_ann)
      } else if theirs == "lend" {
        someone_runs("--return a --from Ben")
        someone_runs("--lend a --to Cy")
      } else {
        someone_runs("--return a --from Ann")
      }
    })

    expect ann.exit_code == 0 and ann.stderr.starts_with("Saved.")
    expect shared() == namesakes.replace(byrds_loans, byrds).replace("id: d", "{zadoks}id: d")
  })
}

const bens_loan = "borrowed: Ben, 1 copy\n"
const respell_ben = "Ben, 1>Benny, 1"

test "after a crash, a return doesn't pass for saved because someone respelled the loan"
    with scenarios {
  with_choir(namesakes, () => {
    ann_is_interrupted("{bens_loan}>")
    ben_saves(respell_ben)
    ann = edit_as("ann", "keep mine", "s\ne\n")
    expect ann.stderr.starts_with(offered) and ann.stderr.contains("Nothing is saved yet.")
    expect shared() == namesakes.replace(bens_loan, "")
  })
}

test "whatever fails in saving a return, respelling the loan doesn't undo it unasked"
    with scenarios {
  set_time_limit(120s)
  with_choir(namesakes, () => {
    ann_is_interrupted("{bens_loan}>")
    _ = simulate(() => edit_as("ann", "wait 60", "s\n"))
    ben_saves("wait 60;{respell_ben}")
    expect edit_as("ann", "wait 60;keep mine", "e\n".repeat(4)).exit_code == 0
    expect shared() == namesakes.replace(bens_loan, "")
  })
}

test "whatever fails in saving a return, an undo isn't lost beside a later lending" with scenarios {
  set_time_limit(120s)
  with_choir(namesakes, () => {
    ann_is_interrupted("{bens_loan}>")
    window = anns_drafts()[0]
    _ = simulate(() => edit_as("ann", "wait 60", "s\n"))
    someone_runs("--lend a --to Cy")

    undo = "{anns_loan}>{byrds_loans}"
    is_in_window = each(true, false)
    if is_in_window { save_in_window(window, undo) }
    expect edit_as("ann", if is_in_window { "wait 60" } else { undo }, "e\n").exit_code == 0
    expect desk("--loans").stdout.starts_with("Ave verum (Byrd): 4 out")
  })
}

test "the offer and the save both give a changed loan's borrower and counts" with scenarios {
  with_choir(namesakes, () => {
    ann_is_interrupted("id: d>borrowed: Cy, 1 copy\nid: d;Ann, 2>Ann, 3")
    listed = """
        changed Ave verum (borrowed): Ann from 2 to 3
        changed Zadok (borrowed): Cy from 0 to 1

      """
    ann = edit_as("ann", "", "s\n")
    expect ann.stderr.contains(" ago.\n{listed}") and ann.stderr.ends_with("Saved.\n{listed}")
  })
}

test "every list of changes has each changed loan, however much else has changed" with scenarios {
  with_choir("{new_piece}\n".repeat(12) + namesakes, () => {
    (change, line) = each(
      ("id: e>borrowed: Cy, 1\nborrowed: cy, 2\nid: e", "AVE VERUM (borrowed): Cy from 0 to 3"),
      ("{respell_ann}", "Ave verum (borrowed): Ann from 2 to 0; Anne from 0 to 2"),
      ("Ann, 2 copies>Ann 2 copies", "Ave verum (borrowed): Ann from 2 to 0"),
      ("id: e>id: e\n\ntitle: Gloria\nborrowed: Cy, 4", "added Gloria: Cy from 0 to 4"),
      ("drop Mozart", "deleted Ave verum: Ben from 2 to 0"),
    )
    (others, is_readable) =
      each(("Hayden>Haydn", true), ("drop Hayden", true), ("id: d>x\nid: d", false))
    ann_is_interrupted("{change};{others}")

    ann = edit_as("ann", "wait 60", "s\ns\n")
    lists = 1 + ann.stderr.count("Saved.") + ann.stderr.count("deletes most of the pieces")
    expect ann.stderr.count("{line}\n") == lists and (lists > 1) == is_readable
    expect ann.stderr.count(" more\n") == if is_readable { lists } else { 0 }
  })
}

const append_gloria = "id: e>id: e\n\ntitle: Gloria"

// Leaves the shared file just its first pieces, and returns what it has then.
fn cut_to(count: Size) -> Text {
  kept = namesakes.split_text("\n\n").list().first_items(count).map(piece => "{piece}\n").join("\n")
  write_file("shared/choir.txt", kept)
  kept
}

test "a save into a file that has lost most of its pieces is a question, and Enter keeps the draft"
    with scenarios {
  with_choir(namesakes, () => {
    (left, also) = each((1, ""), (0, ""), (0, ";Zadok>Zadok the Priest"))
    ann = start_command(command("ann", "{append_gloria}{also};wait 600"))
    _ = tasks.sleep(1m)
    cut = cut_to(left)
    _ = tasks.sleep(1h)

    draft = draft_path(anns_drafts()[0]).display()
    expect ann.stderr().contains("{4 - left} of 4 pieces are missing")
      and ann.stderr().contains(draft)
    ann.type_text("\n")
    expect ann.wait_for_exit(1m) == 1 and shared() == cut and anns_drafts().size == 1
    expect read_file(draft)?.count("title: ") == 5
    expect edit_as("ann", "wait 60").stderr.starts_with(offered)
  })
}

test "choosing to save into a file that was cut short merges, and half of it isn't a question"
    with scenarios {
  with_choir(namesakes, () => {
    left = each(1, 2)
    ann = ann_edits("{append_gloria};wait 600", "s\n", () => { _ = cut_to(left) })
    expect ann.exit_code == 0 and ann.stderr.contains("are missing") == (left == 1)
    saved = shared()
    expect without_ids(saved) == without_ids("{cut_to(left)}\ntitle: Gloria")
  })
}

test "whatever a draft changes, it isn't done with unasked once the file is emptied"
    with scenarios {
  with_choir(namesakes, () => {
    change = each("drop Zadok", "Zadok>Zadok the Priest", "{append_gloria}")
    ann = if each(true, false) {
      ann_edits("{change};wait 600", "\n", () => { _ = cut_to(0) })
    } else {
      ann_is_interrupted(change)
      _ = cut_to(0)
      edit_as("ann", "", "s\n\n")
    }

    expect ann.exit_code == 1 and ann.stderr.contains("are missing") and shared() == ""

    // The file is put back from a backup.
    write_file("shared/choir.txt", namesakes)
    expect edit_as("ann", "", "s\n").exit_code == 0
    expect without_ids(shared()) == without_ids(edited(namesakes, change))
  })
}

test "the question about missing pieces blocks nobody, and is asked again if more go"
    with scenarios {
  with_choir(namesakes, () => {
    ann = start_command(command("ann", "{append_gloria};wait 600"))
    _ = tasks.sleep(1m)
    _ = cut_to(1)
    _ = tasks.sleep(1h)
    someone_runs("--lend a --to Cy")
    more_go = each(true, false)
    if more_go { _ = cut_to(0) }

    ann.type_text("s\n\n")
    expect ann.wait_for_exit(1m) == if more_go { 1 } else { 0 }
    expect ann.stderr().contains("4 of 4 pieces are missing") == more_go
    expect shared().contains("Gloria") == not more_go
  })
}

test "missing pieces are asked about once, before the order and the disagreements" with scenarios {
  with_choir("{original}\n{mass}\n" + "title: T\n\n".repeat(4), () => {
    ann = ann_edits(insisting("{ann_sorts};Bird>Byrd"), "s\ny\ne\n", () => {
      write_file("shared/choir.txt", "{mass}\n{original.replace("Bird", "W. Byrd")}")
    })

    expect ann.exit_code == 0 and ann.stderr.count("4 of 7 pieces are missing") == 1
    expect shared() == "{ave.replace("Bird", "Byrd")}\n{locus}\n{mass}"
  })
}

// Saves a file in the folder of Ann's only draft, and returns its path.
fn save_beside_draft(name: Str) -> Text {
  path = "{state_folder}/{anns_drafts()[0]}/{name}"
  write_file(path, "my work")
  path
}

test "work that was saved under another name is named on each run, until it's removed"
    with scenarios {
  with_choir(original, () => {
    first = ann_edits("wait 600", "", () => { _ = save_beside_draft("choir.txt") })
    path: Path = "{state_folder}/{anns_drafts()[0]}/choir.txt"
    named = CommandResult {
      stderr: """
        You saved this beside a draft. It isn't shared, and is kept until you remove it:
          {path}
        No changes to save.

        """,
    }

    expect first == named
    for days in [0, 40, 40] {
      scenarios.move_clock(24h * days)
      expect edit_as("ann", "wait 60") == named and read_file("{path}") == "my work"
    }

    on_disk(() => io.remove(path))
    expect edit_as("ann", "wait 60") == CommandResult { stderr: "No changes to save.\n" }
  })
}

test "an editor's own files aren't named after a save, and go with the draft" with scenarios {
  with_choir(original, () => {
    ann = ann_edits("wait 600;Bird>Byrd", "", () => {
      for name in ["repertoire.txt~", ".repertoire.txt.un~"] { _ = save_beside_draft(name) }
    })

    expect ann == CommandResult { stderr: "Saved.\n  changed Ave verum (composer)\n" }
    name = anns_drafts()[0]
    scenarios.move_clock(24h * 31)
    expect edit_as("ann", "wait 60") == CommandResult { stderr: "No changes to save.\n" }
    expect not anns_drafts().has(name)
  })
}

// How a run ends, after Ann has saved something beside its draft.
table Sequel      | script: Str                 | answers: Str | next_answers: Str | exit_code: Int {
  nothing_changed | "wait 600"                  | ""           | ""                | 0
  saved           | "wait 600;Bird>Byrd"        | ""           | ""                | 0
  editor_failed   | "wait 600;exit 1"           | ""           | ""                | 2
  discarded       | "wait 600;Bird>Byrd;exit 1" | "l\n"        | "discard\n"       | 1
  disputed        | "wait 600;Locus>Hic"        | "l\n"        | "discard\n"       | 1
}

test "whatever it's called, and whatever becomes of the draft, work beside it is named and kept"
    with scenarios {
  with_choir(original, () => {
    name = each("choir.txt", "repertoire.txt.new", "repertoire2.txt", ".choir", "choir.save", "old")
    sequel = each(Sequel.all)
    first = ann_edits(sequel.script, sequel.answers, () => {
      _ = save_beside_draft(name)
      _ = save_beside_draft("{name}~")
      ben_saves("Locus>Os")
      if sequel is :editor_failed {
        on_disk(() => io.remove("{state_folder}/{anns_drafts()[0]}/{name}~"))
      }
    })

    path = first.stderr.words().first_where(word => word.ends_with("/{name}"))
      else panic("it isn't named")
    expect first.exit_code == sequel.exit_code
    expect edit_as("ann", "wait 60", sequel.next_answers).stderr.contains("  {path}\n")

    for _ in 0..2 {
      scenarios.move_clock(24h * 40)
      ann = edit_as("ann", "wait 60")
      expect ann.exit_code == 0 and ann.stderr.lines()[1..] == ["  {path}", "No changes to save."]
      expect read_file(path) == "my work" and read_file("{path}~") is none
    }
  })
}

test "work beside a draft is named whichever file is opened, and while the draft is in use"
    with scenarios {
  with_choir(original, () => {
    write_file("shared/youth.txt", original)
    ann = start_command(command("ann", ""))
    _ = tasks.sleep(1m)
    paths = List.filled_by(12, at => save_beside_draft("part {at}"))
    file = each("shared/choir.txt", "shared/youth.txt", "shared/missing.txt")
    other = edit_as("ann", "wait 60", file: file)

    // The editor had returned at once, so its window was still open.
    ann.type_text("\n")
    expect ann.wait_for_exit(1m) == 0
    expect paths.all(
      path => other.stderr.contains("{path}\n") and ann.stderr().count("{path}\n") == 1
    )
  })
}

test "whatever fails while a draft is discarded, the work beside it stays" with scenarios {
  set_time_limit(120s)
  with_choir(original, () => {
    ann_is_interrupted("Bird>Byrd")
    path = save_beside_draft("choir.txt")
    _ = simulate(() => edit_as("ann", "wait 60", "discard\n"))
    next = edit_as("ann", "wait 60", "discard\n")
    expect next.exit_code == 0 and not next.stderr.contains("Skipped")
    expect next.stderr.contains("  {path}\n") and read_file(path) == "my work"
  })
}

const vivaldi = "title: Gloria\ncomposer: Vivaldi\n"
const retitle_vivaldi = "{vivaldi}>title: Gloria in D\ncomposer: Vivaldi\n"
const add_rutter = "id: d>id: d\n\ntitle: Gloria\ncomposer: Rutter"

// Ann adds and saves Vivaldi's Gloria. Returns the name of the draft that her window has open.
fn ann_adds_vivaldi() -> Text {
  expect edit_as("ann", "id: e>id: e\n\n{vivaldi}").exit_code == 0
  anns_drafts()[0]
}

fn cys_loans() -> Text { desk("--loans --to Cy").stdout }

test "a new piece whose title has gone to another is a disagreement if it was lent" with scenarios {
  with_choir(namesakes, () => {
    window = ann_adds_vivaldi()
    someone_runs("--lend gloria --to Cy")
    before = shared()
    for step in [retitle_vivaldi, add_rutter] { save_in_window(window, step) }

    ann = edit_as("ann", "", "s\n")
    expect ann.exit_code == 1
      and ann.stderr.contains("Nothing is saved yet.")
      and shared() == before
    side = each(Side.all)
    draft = without_ids(settled(kept_draft(ann), side))
    expect draft.contains("title: Gloria\ncomposer: Rutter\n\n")
      and draft.contains("title: Gloria in D\ncomposer: Vivaldi")
    expect draft.count("Cy, 1") == if side is :mine { 0 } else { 1 }
    expect draft.contains("{vivaldi}borrowed: Cy, 1 copy") == (side is :theirs)
  })
}

test "only retitling a new piece, or only adding its namesake, leaves its loan" with scenarios {
  with_choir(namesakes, () => {
    window = ann_adds_vivaldi()
    someone_runs("--lend gloria --to Cy")
    (step, title) = each((retitle_vivaldi, "Gloria in D"), (add_rutter, "Gloria"))
    save_in_window(window, step)
    expect edit_as("ann", "", "s\n").exit_code == 0 and cys_loans() == "{title} (Vivaldi): 1 copy\n"
  })
}

// Each leaves one piece with the Vivaldi's title, and another with its other fields.
const mix_ups: List<Text> = [
  "{retitle_vivaldi};{add_rutter}",
  "{retitle_vivaldi};{add_rutter};{add_rutter}",
  "Vivaldi>Vivaldi\ncopies: 9;id: d>id: d\n\ntitle: Credo\ncomposer: Vivaldi",
]

test "whatever someone does to a new piece, and whenever, it doesn't go to a guess" with scenarios {
  with_choir(namesakes, () => {
    window = ann_adds_vivaldi()
    for step in each(mix_ups).split(';') { save_in_window(window, step) }
    bens = each("Vivaldi>Vivaldi\nborrowed: Cy, 1", "Gloria>Gloria RV 589", "drop Vivaldi")

    ann_is_first = each(true, false)
    (ben, ann) = tasks.all(
      () => edit_as("ben", "{bens};wait 600"),
      () => {
        _ = tasks.sleep(if ann_is_first { 1m } else { 1h })
        edit_as("ann", "", "s\n")
      },
    )

    // Whoever saves second is asked, unless all they do is delete a piece that's gone already.
    (first, second) = if ann_is_first { (ann, ben) } else { (ben, ann) }
    is_asked = not (ann_is_first and bens == "drop Vivaldi")
    expect first.exit_code == 0 and second.stderr.contains("Nothing is saved yet.") == is_asked
  })
}

test "a new piece that can't be told apart is no question if nobody else changed it"
    with scenarios {
  with_choir(namesakes, () => {
    window = ann_adds_vivaldi()
    someone_runs("--lend d --to Cy")
    for step in each(mix_ups).split(';') { save_in_window(window, step) }
    expect edit_as("ann", "", "s\n").exit_code == 0
    typed = read_draft(window)
    expect without_ids(typed).ends_with(without_ids(shared()).replace("borrowed: Cy, 1 copy\n", ""))
  })
}

test "whatever fails as a new piece is disputed, its loan never goes to the other one"
    with scenarios {
  set_time_limit(120s)
  with_choir(namesakes, () => {
    window = ann_adds_vivaldi()
    someone_runs("--lend gloria --to Cy")
    for step in [retitle_vivaldi, add_rutter] { save_in_window(window, step) }
    _ = simulate(() => edit_as("ann", "", "s\n"))
    expect edit_as("ann", "wait 60;keep theirs", "e\n".repeat(4)).exit_code == 0

    save_in_window(window, "Rutter>John Rutter")
    expect edit_as("ann", "", "s\n").exit_code == 0
    expect cys_loans() == "Gloria (Vivaldi): 1 copy\n" and shared().count("Rutter") == 1
  })
}

test "a bare link or time is sent back, and a field that holds one is saved as it was typed"
    with scenarios {
  with_choir(namesakes, () => {
    line = each("https://cpdl.org/Zadok", "Sung at 10:30")
    ann = edit_as("ann", "id: d>{line}\nid: d")
    expect ann.stderr.starts_with("Line 14 of your draft: expected `field: value`.")
    expect ann.exit_code == 1 and shared() == namesakes

    fields = "link: https://cpdl.org/Zadok\nrehearsal: 19:30\n"
    expect edit_as("ann", "{line}>{fields}copies:40\nMaße: A4", "e\n").exit_code == 0
    expect shared() == namesakes.replace("id: d", "{fields}copies: 40\nmaße: A4\nid: d")
  })
}

test "a file that has a link with a space in it still opens" with scenarios {
  with_choir(namesakes, () => {
    edit_by_hand("id: d>https: //cpdl.org/Zadok\nsung at 10: 30\nid: d")
    before = shared()
    expect edit_as("ann", "Byrd>W. Byrd").exit_code == 0
    expect shared() == before.replace("Byrd", "W. Byrd")
  })
}

test "a draft that an earlier version saved with a bare link can still be carried on"
    with scenarios {
  with_choir(namesakes, () => {
    ann_is_interrupted("id: d>https://cpdl.org/Zadok\nid: d")
    window = anns_drafts()[0]
    text = read_draft(window)
    write_file("{state_folder}/{window}/{each("handed_in", "attempt")}", text)
    edit_by_hand("id: d>https: //cpdl.org/Zadok\nid: d")

    save_in_window(window, "https:>link: https:")
    expect edit_as("ann", "", "s\n").stderr.ends_with("Saved.\n  changed Zadok (link, https)\n")
    expect shared() == namesakes.replace("id: d", "link: https://cpdl.org/Zadok\nid: d")
  })
}
