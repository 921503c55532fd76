// Reads a piece's loans. A loan is a `borrowed` line such as "Ann, 2 copies".
import unicode
import ./records { Fields, Pieces }

pub const field = "borrowed"

pub const max_count = 9999
pub type Count = Int where 1 <= it <= max_count

// A borrower's name on the command line.
pub type Name = Text
  where key(it) != uncounted, "can't be blank",
    not it.chars.any(c => c.is_unsafe_to_print()), "can't have a control character"

// Names, and titles, match if they have the same key.
pub fn key(name: Str) -> Text { unicode.name_key(unicode.words(name).join(" ")) }

// The lines that aren't loans go under this in place of a borrower's key.
pub const uncounted = ""

// What one `borrowed` line says. `borrower` is the key of `name`.
pub data Loan { borrower: Text, name: Text, count: Count }

pub fn read(line: Str) -> Loan? {
  (name, rest) = line.cut_last(',')
  digits = match unicode.words(try rest) {
    [number] | [number, "copy" | "copies"] => number
    else => return none
  }

  count = try Count.of(try digits.parse_digits(10))
  borrower = key(name)
  if borrower == uncounted { none } else { Loan { borrower, name: unicode.trim(name), count } }
}

pub fn write(name: Str, count: Int) -> Text { "{name}, {copies(count)}" }

// A thousands separator would be taken for the comma after the name.
pub fn copies(count: Int) -> Text {
  if count == 1 { "1 copy" } else { "{count} copies" }
}

pub fn borrower_of(line: Str) -> Text { read(line)?.borrower else uncounted }

// The lines in the value of a `borrowed` field.
pub fn split_field(borrowed: read Text?) -> List<Text> {
  claim result == listed(borrowed)
  claim every line in result { not line.bytes.has('\n') }

  text = borrowed else return []
  text.split('\n').map(line => copy line)
}

pub spec fn listed(borrowed: Text?) -> [[u8]] {
  if borrowed is some(text) { text.bytes.parts('\n') } else { [] }
}

// The value of a `borrowed` field that has these lines.
pub fn joined(loans: [Text]) -> Text? {
  claim if every line in loans { not line.bytes.has('\n') } { listed(result) == loans }

  if loans.is_empty() { none } else { loans.join("\n") }
}

// A piece that isn't there has none.
pub fn lines_of_piece(piece: read Fields?) -> List<Text> { split_field(piece?.get(field)) }

pub fn lines_of_borrower(loans: [Text], borrower: Str) -> List<Text> {
  loans.filter(line => borrower_of(line) == borrower)
}

// The lines of each borrower who has any.
pub type Groups = Map<Text, List<Text>>

pub fn by_borrower(loans: [Text]) -> Groups {
  claim every borrower: Text { group(result, borrower) == own(loans, borrower) }

  loans.group_by(line => borrower_of(line))
}

pub fn group(groups: Groups, borrower: Str) -> List<Text> { groups.get(borrower) else [] }

// One borrower's lines.
pub spec fn own(loans: [[u8]], borrower: Text) -> [[u8]] {
  loans.filter(line => owner(line) == borrower)
}

// This is `borrower_of`. Only a proof's text can fail the test.
pub spec fn owner(line: [u8]) -> Text {
  if line.size <= Size.max_items() and is_utf8(line) { borrower_of(line) } else { uncounted }
}

pub fn total_copies(loans: [Text]) -> Int {
  claim result == sum_of(loans)

  var sum = 0
  for line in loans { sum += count_in(line) }

  sum
}

pub fn count_in(line: Str) -> Size { read(line)?.count else 0 }

pub spec fn sum_of(loans: [[u8]]) -> Int { loans.sum(line => counted(line)) }

// This is `count_in`, as `owner` is `borrower_of`.
pub spec fn counted(line: [u8]) -> Int {
  if line.size <= Size.max_items() and is_utf8(line) { count_in(line) } else { 0 }
}

pub fn out(piece: Fields) -> Int { total_copies(lines_of_piece(piece)) }

pub fn held(piece: Fields, borrower: Str) -> Int {
  claim result == sum_of(own(listed(piece.get(field)), borrower))

  total_copies(lines_of_borrower(lines_of_piece(piece), borrower))
}

// Returns none if the piece has no limit.
pub fn owned(piece: Fields) -> Int? { (try piece.get("copies")).parse_digits(10) }

// How many more are out than are owned.
fn excess(piece: Fields) -> Int {
  limit = owned(piece) else return 0
  max(out(piece) - limit, 0)
}

// The count line of each piece that's further over its limit than it was.
pub fn warnings(earlier: Pieces, now: Pieces) -> List<Text> {
  now.filter_map((id, piece) => {
    over = excess(piece)
    is_worse = over > 0 and over > (earlier.get(id).map(excess) else 0)
    if is_worse { count_line(piece) } else { none }
  })
}

// One line for each borrower of the piece.
pub fn describe_borrowers(piece: Fields) -> List<Text> {
  by_borrower(lines_of_piece(piece)).filter_map((_, own) => as_one_line(own))
}

// Adds up one borrower's lines, with the spelling of the first. Returns none if they aren't
// counted.
pub fn as_one_line(own: [Text]) -> Text? {
  write((try read(try own.first())).name, total_copies(own))
}

pub fn heading(piece: Fields) -> Text {
  composer = (piece.get("composer") else "").split('\n').first_where(line => not line.is_empty())
  if composer is some(name) { "{piece["title"]} ({name})" } else { piece["title"] }
}

pub fn count_line(piece: Fields) -> Text {
  lent = out(piece)
  start = "{heading(piece)}: {lent} out"
  limit = owned(piece) else return start
  if lent > limit {
    "{start}, but only {limit} owned"
  } else {
    "{start}, {limit - lent} on the shelf"
  }
}
