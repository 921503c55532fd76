// The commands about loans. They open no editor, ask nothing, and leave drafts alone.
import printf
import ./lending { Request }
import ./loans
import ./records { Fields }
import ./shared_file

pub fn lend_or_return(file: Path, request: Request) {
  claim never uses files except [files.read, shared_file.record]
  claim never uses programs
  claim never uses Stdin

  // It's never tried again, since a write that's said to have failed may have got through.
  claim before shared_file.record(_, made) { made == request and not shared_file.record called }
  claim if succeeds { shared_file.record returned _ }

  print(loans.count_line(shared_file.record(shared_file.locate(file), request)))
}

// With a name, this lists only that borrower's loans.
pub fn list_loans(file: Path, name: loans.Name?) {
  claim never uses files except [files.read]
  claim never uses programs
  claim never uses Stdin

  wanted = name.map(text => loans.key(text))
  for _, piece in shared_file.read(file) {
    if wanted is some(borrower) {
      count = loans.held(piece, borrower)
      if count > 0 { print("{loans.heading(piece)}: {loans.copies(count)}") }
    } else if piece.has(loans.field) {
      print_loans(piece)
    }
  }
}

fn print_loans(piece: Fields) {
  print(loans.count_line(piece))
  for line in loans.totals(piece) { print("  {line}") }
  for line in loans.lines_of(loans.lines_in(piece), loans.uncounted) {
    print("  not counted: {line}")
  }
}

// A line may quote the shared file, which mustn't be able to control the terminal.
fn print(line: Str) { Console.print(printf.replace_control_chars(line)) }
