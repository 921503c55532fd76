import cli
import io
import ./drafts
import ./session { Session }
import ./shared_file

// Edits a choir's shared repertoire file in your own editor, and merges your changes with anyone
// else's. The editor is the one in VISUAL or EDITOR, or else vi.
data Options {
  file: cli.File,
  create: Bool,  // start an empty repertoire if FILE doesn't exist
}

Options is cli.Cli { file as "FILE" }

fn run(options: Options) {
  file = options.file.path()
  if options.create { shared_file.create(file) }
  editing = Session { file, source: io.real_path(file), home: drafts.home() }
  editing.run(editing.new_draft())
}

fn main() -> u8 {
  options = cli.read<Options>("repertoire") catch e { return cli.report(e) }
  run(options) catch e { return io.report(2, "repertoire: {e}") }
  0
}
