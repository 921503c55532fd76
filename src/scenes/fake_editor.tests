import io
import tasks
import ../disputes { settled }
import ../order { Side }

// Plays the editor that `sh` would run. SCRIPT has steps such as `Bird>Byrd`, which replaces text
// and saves, `wait 60` for a number of seconds, and `exit 1`. Steps after `if TEXT` only run if the
// draft has that text, and `keep mine` or `keep theirs` settles each disagreement. `swap` leaves a
// swap file, and `report` prints a word to show that the editor got that far. After `no sync`, a
// power cut can undo its saves. `back up` moves the draft aside, as vim does before its `rewrite`,
// and `hide` does so under an unusual name. `drop TEXT` deletes the piece that has that text.
pub fn play_editor(_program: Str) -> u8 {
  play_script() catch _ { 99 }
}

fn play_script() -> u8 {
  draft: Path = "{Env.args().last() else panic("the draft is the last argument")}"
  var is_skipping = false, durable = true
  for step in (Env.get("SCRIPT") else "").split(';') {
    if is_skipping and not step.starts_with("if ") { continue }
    if step.contains(">") or step.starts_with("drop ") {
      io.save(draft, edited(io.read_text(draft), step), durable)
    } else if step.strip_prefix("wait ") is some(seconds) {
      _ = tasks.sleep(Duration.from_seconds(seconds.to_int() else panic("not a number")))
    } else if step.strip_prefix("if ") is some(text) {
      is_skipping = not io.read_text(draft).contains(text)
    } else if step.strip_prefix("keep ") is some(side) {
      io.save(draft, settled(io.read_text(draft), Side.from_name(side) else panic("not a side")))
    } else if step == "no sync" {
      durable = false
    } else if step == "report" {
      io.write_stdout("written")
    } else if step == "swap" {
      io.save("{draft}.swp", "unsaved typing")
    } else if step == "back up" {
      io.rename(draft, "{draft}~")
    } else if step == "rewrite" {
      io.save(draft, io.read("{draft}~"))
    } else if step == "hide" {
      io.rename(draft, "{draft}.old")
    } else if step == "exit 1" {
      return 1
    }
  }

  0
}

pub fn edited(text: Str, step: Str) -> Text {
  if step.cut('>') is (before, some(after)) { return text.replace(before, after) }
  unwanted = step.strip_prefix("drop ") else panic("not an edit")
  text.split_text("\n\n").filter(piece => not piece.contains(unwanted)).join("\n\n")
}
