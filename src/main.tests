// These tests run the real main on a simulated machine.
import tasks
import server/scenarios { CommandResult, read_file, run_command, write_file }

const ave = "title: Ave verum\ncomposer: Bird\nid: a\n"
const locus = "title: Locus iste\ncomposer: Bruckner\nid: b\n"
const original = "{locus}\n{ave}"

// Plays the editor that `sh` would run. SCRIPT has steps such as `Bird>Byrd`, which replaces text
// and saves, `wait 60` for a number of seconds, and `exit 1`.
fn play_editor(_program: Str) -> u8 {
  play_script() catch _ { 99 }
}

fn play_script() -> u8 {
  draft: Path = "{Env.args().last() else panic("the draft is the last argument")}"
  for step in (Env.get("SCRIPT") else "").split(';') {
    if step.cut('>') is (before, some(after)) {
      io.save(draft, io.read_text(draft).replace(before, after))
    } else if step.strip_prefix("wait ") is some(seconds) {
      _ = tasks.sleep(Duration.from_seconds(seconds.to_int() else panic("not a number")))
    } else if step == "exit 1" {
      return 1
    }
  }

  0
}

fn with_choir(scene: fn()) {
  scenarios.run(
    main,
    autostart: false,
    files: [("shared/choir.txt", original)],
    other_programs: play_editor,
    scene,
  )
}

fn command(librarian: Str, script: Str) -> Text {
  "HOME=/home/{librarian} SCRIPT='{script}' shared/choir.txt"
}

fn edit_as(librarian: Str, script: Str, answers: Str = "") -> CommandResult {
  run_command(command(librarian, script), input: answers)
}

fn shared() -> Text {
  read_file("shared/choir.txt") else panic("the shared file is gone")
}

test "an editor left open over dinner blocks nobody, and both saves are kept" with scenarios {
  with_choir(() => {
    (ann, _) = tasks.all(
      () => edit_as("ann", "id: a>borrowed: Cy\nid: a;wait 7200"),
      () => {
        _ = tasks.sleep(1m)
        began = Clock.monotonic()
        expect edit_as("ben", "Bird>Byrd").exit_code == 0
        expect Clock.monotonic() - began < 1s
        expect shared() == original.replace("Bird", "Byrd")
      },
    )
    expect ann == CommandResult { stderr: "Saved.\n" }
    expect shared() == original.replace("Bird", "Byrd\nborrowed: Cy")
  })
}

test "a missing file is only created on request" with scenarios {
  with_choir(() => {
    line = "HOME=/home/ann SCRIPT='away.>away.\ntitle: A\nid: a' shared/new.txt"
    expect run_command(line).exit_code == 2
    expect read_file("shared/new.txt") is none
    expect run_command("{line} --create").exit_code == 0
    expect read_file("shared/new.txt") == "title: A\nid: a\n"
  })
}
