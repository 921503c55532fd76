// Runs the librarian's own editor, with the terminal handed over to it.
import exec
import settings
import sockets

// Returns what went wrong, or none if the editor exited normally.
pub fn run(file: Path) -> Text? {
  editor = chosen_editor()
  command = exec.any_program("sh", ["-c", shell_line(editor), "sh", exec.path_argument(file)])
  options = exec.Start {
    input: :inherit,
    output: :inherit,
    error: :inherit,
    group: :inherit,
    // If this program is killed, the editor can rescue its work as it does when a terminal closes.
    parent_death_signal: :hup,
  }

  // Ctrl-C and Ctrl-\ are meant for the editor.
  status = sockets.ignore_signals([:int, :quit], () => {
    keeping_terminal_modes(() => exec.run(command, options).status)
  }) catch e {
    return "Your editor ({editor}) couldn't be run: {e}."
  }

  match status {
    :exited(0) => none
    :exited(126) | :exited(127) => "Your editor ({editor}) couldn't be run. Set VISUAL or EDITOR."
    :exited(code) => "Your editor ({editor}) exited with code {code}."
    :killed(signal) => "Your editor ({editor}) was killed by signal {signal}."
    else => panic("exec.run only returns for a child that exited or was killed")
  }
}

// An editor that crashes leaves the terminal raw, and nobody could then answer a question.
fn keeping_terminal_modes<T, E>(f: fn() -> T fails E) -> T {
  if not Terminal.is_terminal(:input) { return f() }
  :ok(terminal) = Exec.standard_stream(:input) else return f()
  :ok(modes) = Exec.modes(terminal) else return f()
  result = f()
  _ = Exec.set_modes(terminal, modes)  // This fails if the terminal has gone.
  result
}

fn chosen_editor() -> Text {
  if settings.text("VISUAL") is some(visual) and not visual.is_blank() { return "{visual}" }
  if settings.text("EDITOR") is some(editor) and not editor.is_blank() { return "{editor}" }
  "vi"
}

const shell_operators = ascii_set(";&|(\n")

// The editor is a shell command, as it is for git. A simple one replaces the shell, so that signals
// reach the editor itself. Otherwise the shell has to outlive a Ctrl-C that the editor handles.
fn shell_line(editor: Str) -> Text {
  sets_variable = editor.words().first() is some(word) and word.contains("=")
  is_simple = not sets_variable and editor.find_in(shell_operators) is none
  if is_simple { "exec {editor} \"$@\"" } else { "trap : INT QUIT; {editor} \"$@\"" }
}

expect shell_line("code --wait --locale=en") == `exec code --wait --locale=en "$@"`
expect shell_line("LANG=C vi") == `trap : INT QUIT; LANG=C vi "$@"`
expect shell_line("clear && vi") == `trap : INT QUIT; clear && vi "$@"`
