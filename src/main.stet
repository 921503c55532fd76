import cli
import io
import system
import ./attempts
import ./commands
import ./dialog { say }
import ./drafts
import ./lending { Request }
import ./loans { Count, Name }
import ./records
import ./recovery
import ./session { Ending, Session }
import ./shared_file

// Edits a choir's shared repertoire file in your own editor, and merges your changes with anyone
// else's. The editor is the one in VISUAL or EDITOR, or else vi.
data Options {
  file: cli.File,
  create: Bool,      // start an empty repertoire if FILE doesn't exist
  lend: Text?,       // lend copies of the piece that has this id or title
  take_back: Text?,  // take back copies of the piece that has this id or title
  loans: Bool,       // list who has what
  to: Name?,         // whom to lend to, or whose loans to list
  from: Name?,       // who is returning copies
  copies: Count?,    // how many, if not one for --lend, or all for --return
}
  where [create, lend is not none, take_back is not none, loans].count(given => given) <= 1,
    "choose only one of --create, --lend, --return and --loans",
    lend is none or to is not none, "--lend needs --to",
    to is none or lend is not none or loans, "--to goes with --lend or --loans",
    (take_back is none) == (from is none), "--return and --from go together",
    copies is none or lend is not none or take_back is not none,
    "--copies goes with --lend or --return"

Options is cli.Cli {
  file as "FILE",
  lend as "--lend PIECE",
  take_back as "--return PIECE",
  to as "--to NAME",
  from as "--from NAME",
  copies as "--copies N"
}

fn Options.request(self) -> Request? {
  if @lend is some(piece) and @to is some(name) {
    return Request { piece, name, change: :lend(@copies else 1) }
  }

  Request { piece: try @take_back, name: try @from, change: :take_back(@copies) }
}

// Nothing else may remove a draft, give it to another file, or mark it as done with.
claim never uses drafts.Draft.move_to except [recovery.attend_to]
claim never uses drafts.Draft.remove except [recovery.attend_to]

claim never uses drafts.Draft.hand_in except [
  Session.save,
  attempts.conclude,
  attempts.finish_if_shared,
]

// A draft that can only be read in part is shown, and never saved.
claim never uses records.salvage except [recovery.list_changes]

// Nothing else may change the shared file or a draft. Starting the editor counts as using files.
claim never uses shared_file.save except [Session.save]
claim never uses shared_file.record except [commands.lend_or_return]

claim never uses files except [
  files.read,
  Exec.spawn,
  shared_file.create,
  shared_file.record,
  shared_file.save,
  shared_file.sync,
  shared_file.write_ids,
  drafts.home,
  drafts.create,
  drafts.open_unless_busy,
  drafts.Draft.put_back,
  drafts.Draft.sync,
  drafts.Draft.move_to,
  drafts.Draft.note_attempt,
  drafts.Draft.forget_attempt,
  drafts.Draft.hand_in,
  drafts.Draft.remove,
]

fn run(options: Options) -> Ending {
  given = options.file.path()
  if options.loans {
    commands.list_loans(given, options.to)
    return :finished
  }

  if options.request() is some(request) {
    commands.lend_or_return(given, request)
    return :finished
  }

  if options.create { shared_file.create(given) }
  file = shared_file.locate(given) catch e {
    // Whatever goes wrong in looking for drafts, the error to report is the file's.
    recovery.name_drafts_of(given, drafts.home()) catch _ {}
    fail e
  }

  editing = Session { file, source: file.display(), home: drafts.home() }
  recovery.offer_drafts(editing) else editing.run(editing.new_draft(), :reopen)
}

fn main() -> u8 {
  options = cli.read<Options>("repertoire", reject_repeats: true) catch e { return cli.report(e) }
  ending = run(options) catch e {
    return match e {
      lending.Refusal(refusal) => {
        say("repertoire: {refusal.reason}")
        for choice in refusal.choices { say("  {choice}") }
        2
      }
      shared_file.Unconfirmed(write) => io.report(
        2,
        "repertoire: {write.cause}. Check --loans before you try again, in case it was saved.",
      )
      records.Unreadable(damage) =>
        io.report(2, "repertoire: {system.unquoted_line(damage.in_file(options.file.text()))}")
      else => io.report(2, "repertoire: {e}")
    }
  }

  match ending {
    :finished => 0
    :kept_for_later => 1
  }
}
