// The commands about loans. They open no editor, and leave drafts alone.
import io
import printf
import ./dialog
import ./lending { Pick, Refusal, Request }
import ./loans
import ./records { Fields }
import ./shared_file

pub fn lend_or_return(file: Path, request: Request) {
  claim never uses files except [files.read, shared_file.record]
  claim never uses programs
  claim never uses Stdin except [ask_which]

  // It's never tried again, since a write that's said to have failed may have got through.
  claim before shared_file.record(_, made, _) { made == request and not shared_file.record called }
  claim if succeeds { shared_file.record returned _ }

  // It goes by the answer to any question, so nothing is written after picking none.
  claim before shared_file.record(written, _, picked) {
    last ask_which(written, request) returned answer and answer == picked
  }

  path = shared_file.locate(file)
  pick = ask_which(path, request)
  print(loans.count_line(shared_file.record(path, request, pick)))
}

// Returns none if there's nothing to ask, or nobody to ask. It takes no lock, so a question that's
// left unanswered blocks nobody.
fn ask_which(path: Path, request: Request) -> Pick? {
  claim never uses files except [files.read]
  claim never uses Stdin except [io.read_stdin_line]

  // A script never loses a line of its input to the question.
  claim before io.read_stdin_line(_) {
    Terminal.is_terminal(:input) returned true and Terminal.is_terminal(:error) returned true
  }

  // Once it has asked, it either fails or returns the piece in the place that was chosen.
  claim if succeeds and result is none { dialog.choose never called }
  claim if succeeds and result is some(pick) {
    last lending.fitting(_, request) returned listed
      and last dialog.choose returned some(chosen)
      and listed.get(chosen) == pick.id
  }

  if not (Terminal.is_terminal(:input) and Terminal.is_terminal(:error)) { return none }
  seen = shared_file.snapshot(path)
  ids = lending.fitting(seen.pieces, request)
  if ids.size < 2 { return none }

  dialog.say("Several pieces have that title:")
  at = dialog.choose(ids.map(id => "{loans.count_line(seen.pieces[id])}, id: {id}"))
    else fail Refusal { reason: "Nothing was changed." }
  seen.pick(ids[at])
}

// With a name, this lists only that borrower's loans.
pub fn list_loans(file: Path, name: loans.Name?) {
  claim never uses files except [files.read]
  claim never uses programs
  claim never uses Stdin

  wanted = name.map(text => loans.key(text))
  for _, piece in shared_file.read(file) {
    if wanted is some(borrower) {
      count = loans.held(piece, borrower)
      if count > 0 { print("{loans.heading(piece)}: {loans.copies(count)}") }
    } else if piece.has(loans.field) {
      print_loans(piece)
    }
  }
}

fn print_loans(piece: Fields) {
  print(loans.count_line(piece))
  for line in loans.describe_borrowers(piece) { print("  {line}") }
  for line in loans.lines_of_borrower(loans.lines_of_piece(piece), loans.uncounted) {
    print("  not counted: {line}")
  }
}

// A line may quote the shared file, which mustn't be able to control the terminal.
fn print(line: Str) { Console.print(printf.replace_control_chars(line)) }
