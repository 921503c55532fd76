// What the librarians do in the scenes, and ways to look at their machine.
import file_details
import io
import sim
import tasks
import unix
import server/scenarios {
  CommandResult, main_host, read_file, run_command, start_command, write_file,
}
import ../order { Side }
import ../records
import ./fake_editor { edited }
import ./samples { Edit }

pub fn command(librarian: Str, script: Str, file: Str = "shared/choir.txt") -> Text {
  "HOME=/home/{librarian} SCRIPT='{script}' {file}"
}

pub fn edit_as(
  librarian: Str,
  script: Str,
  answers: Str = "",
  file: Str = "shared/choir.txt",
) -> CommandResult {
  run_command(command(librarian, script, file), input: answers)
}

pub fn ben_saves(script: Str) { expect edit_as("ben", script).exit_code == 0 }

// Makes a change in the first draft, and sticks to it if it's disputed.
pub fn insisting(change: Str) -> Text {
  "if private copy;{change};wait 600;if <<<;wait 600;keep mine"
}

// Ann opens the file, and `meanwhile` happens a minute later.
pub fn ann_edits(
  script: Str,
  answers: Str,
  meanwhile: concurrent fn(),
  file: Str = "shared/choir.txt",
) -> CommandResult {
  (ann, _) = tasks.all(
    () => edit_as("ann", script, answers, file),
    () => {
      _ = tasks.sleep(1m)
      meanwhile()
    },
  )
  ann
}

// Ann's run ends by a signal while her editor is open.
pub fn ann_is_interrupted(script: Str, signal: unix.SignalKind = :kill) {
  process = start_command(command("ann", "{script};wait 7200"))
  _ = tasks.sleep(1m)
  process.signal(signal)
  expect process.wait_for_exit(1m) is not none
}

// More than any run below makes.
const max_file_operations = 250

// Ann saves the draft that she left, and `meanwhile` happens just before one of her run's file
// operations. The test is repeated for each of them. Returns none if the run ended first.
pub fn ann_resumes(script: Str, answers: Str, meanwhile: concurrent fn()) -> CommandResult? {
  operation = each(1..=max_file_operations)
  (ann, interruption) = sim.pause_at_file_operation(
    operation,
    10s,
    () => edit_as("ann", script, answers),
    _ => meanwhile(),
  )
  if operation == max_file_operations { expect interruption is none }
  if interruption is none { none } else { ann }
}

// Drafts are named by their date, so this has the next one come before or after those so far.
fn vary_order_of_drafts() { scenarios.move_clock(24h * each(-2, 2)) }

// Ann makes this change and corrects the composer, and puts off her disagreement with Ben about
// that. Returns the name of the draft that her window has open.
pub fn ann_puts_off_a_disagreement(change: Str) -> Text {
  ann_is_interrupted("{change};Bird>Byrd")
  window = anns_drafts()[0]
  ben_saves("Bird>William Byrd")
  vary_order_of_drafts()
  expect edit_as("ann", "", "s\nl\n").exit_code == 1
  window
}

pub fn ann_keeps(side: Side) {
  expect edit_as("ann", "keep {side.name}", "e\n").exit_code == 0
}

pub const offered = "You have an unfinished draft of this file"

// What Ann's next run lists when it offers her draft.
pub fn listed_in_offer() -> List<Text> {
  (offer, _) = edit_as("ann", "wait 60").stderr.cut_text("[e]dit")
  offer.lines().filter_map(line => line.strip_prefix("  ")).map(line => copy line)
}

pub fn desk(options: Str) -> CommandResult {
  run_command("HOME=/home/ann shared/choir.txt {options}")
}

pub fn someone_runs(options: Str) { expect desk(options).exit_code == 0 }

pub fn expect_prints(options: Str, lines: Str) {
  expect desk(options) == CommandResult { stdout: "{lines}\n" }
}

// Does this on the librarians' machine, without the program.
pub fn on_disk<T>(action: concurrent fn() -> T fails io.Error) -> T {
  main_host().run_function(() => action() catch e { panic("{e}") })
}

pub fn text_of(path: Str) -> Text { read_file(path) else panic("{path} is gone") }

pub fn point(link: Path, target: Path) {
  on_disk(() => {
    io.remove(link)
    file_details.make_symlink(target, link)
  })
}

// Plays a librarian whose save is stuck while it holds the lock.
pub fn hold_lock(time: Duration) {
  on_disk(() => {
    io.update("shared/choir.txt", contents => {
      _ = tasks.sleep(time)
      copy contents else panic("the shared file is gone")
    })
  })
}

pub fn shared() -> Text { text_of("shared/choir.txt") }

// Edits the shared file without this program.
pub fn edit_by_hand(step: Str) { write_file("shared/choir.txt", edited(shared(), step)) }

pub fn without_ids(text: Str) -> Text {
  text.lines().filter(line => not line.starts_with("id: ")).join("\n").trim()
}

// Ann's edit and someone else's both began from `start`. They merge, unless just one is a deletion.
pub fn expect_merged(start: Str, anns: Edit, other: Edit, ann: CommandResult) {
  disagree = (anns is :delete) != (other is :delete)
  expect ann.exit_code == if disagree { 1 } else { 0 }
  theirs = edited(start, other.step)
  expected = if disagree or anns == other { theirs } else { edited(theirs, anns.step) }
  expect without_ids(shared()) == without_ids(expected)
}

pub const state_folder: Path = "/home/ann/.local/state/repertoire"

pub fn anns_drafts() -> List<Text> { on_disk(() => io.list_names(state_folder)) }

pub fn draft_path(name: Str) -> Path { "{state_folder}/{name}/repertoire.txt" }
pub fn read_draft(name: Str) -> Text { text_of(draft_path(name).display()) }
pub fn write_draft(name: Str, text: [u8]) { write_file(draft_path(name).display(), text) }

// Saves a change from an editor's window that has outlived its command.
pub fn save_in_window(name: Str, step: Str) { write_draft(name, edited(read_draft(name), step)) }

// The draft that a run said it had kept.
pub fn kept_draft(ann: CommandResult) -> Text {
  path = ann.stderr.words().last() else panic("the draft wasn't named")
  text_of(path)
}

pub fn both_sides(mine: Str, theirs: Str) -> Text {
  "{records.mine_marker}\n{mine}{records.divider}\n{theirs}{records.theirs_marker}\n"
}
