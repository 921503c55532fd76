// Finds what would merge quietly, but may be two changes to one thing that has no id. A merge takes
// correcting a loan's name, or moving it, for one return and an unrelated loan. And it takes a new
// piece that couldn't be recognized for one deletion and an unrelated piece.
import ./likeness
import ./loans
import ./records { Pieces }

// What a `borrowed` line is known by.
pub type Holder = borrower(Text) | uncounted(line: Text)

// The lines that one holder has in each version of the piece with this id.
pub data Loan { id: Text, holder: Holder, base: List<Text>, mine: List<Text>, theirs: List<Text> }

// Both librarians took away each loan in `taken_away`. Only one of them added or increased each in
// `added`, and it has the piece or the holder of one that was taken away. `lookalikes` has the ids
// of pieces that only I added, which may be an unsure piece.
pub data Doubts { taken_away: List<Loan>, added: List<Loan>, lookalikes: List<Text> }

pub fn Doubts.are_none(self) -> Bool { @added.is_empty() and @lookalikes.is_empty() }

// `unsure` has the pieces that `mine` lacks only because they could be either of two there.
pub fn find(base: Pieces, mine: Pieces, theirs: Pieces, unsure: Pieces = Pieces()) -> Doubts {
  touched = touched_loans(base, mine, theirs)
  taken_away = touched.filter(loan => loan.is_taken_away())
  ids = Set.of(taken_away.map(loan => copy loan.id))
  holders = Set.of(taken_away.map(loan => copy loan.holder))
  added = touched.filter(loan => (ids.has(loan.id) or holders.has(loan.holder)) and loan.is_added())
  Doubts { taken_away, added, lookalikes: lookalikes(base, mine, theirs, unsure) }
}

// If they edited an unsure piece, the merge finds that it disagrees with deleting it. This is for
// one that they deleted, or that's only in their version, after an interrupted save.
fn lookalikes(base: Pieces, mine: Pieces, theirs: Pieces, unsure: Pieces) -> List<Text> {
  originals = unsure.keys().filter(id => base.has(id) != theirs.has(id)).map(id => copy unsure[id])
  if originals.is_empty() { return [] }
  likeness.lookalikes(mine, originals).filter(id => not base.has(id) and not theirs.has(id))
}

fn Loan.is_taken_away(self) -> Bool {
  match @holder {
    :borrower(_) => not @base.is_empty() and @mine.is_empty() and @theirs.is_empty()
    :uncounted(_) => @mine.size < @base.size and @theirs.size < @base.size
  }
}

fn Loan.is_added(self) -> Bool {
  (has_more(@mine, @base) or has_more(@theirs, @base)) and @mine.sorted() != @theirs.sorted()
}

fn has_more(lines: [Text], base: [Text]) -> Bool {
  lines.size > base.size or loans.total(lines) > loans.total(base)
}

// Every loan of each piece whose `borrowed` lines someone changed.
fn touched_loans(base: Pieces, mine: Pieces, theirs: Pieces) -> List<Loan> {
  var touched = List<Loan>()
  for id in Set.of(base.keys() + mine.keys() + theirs.keys()) {
    (was, my, their) =
      (loans.lines_at(base, id), loans.lines_at(mine, id), loans.lines_at(theirs, id))
    if my != was or their != was { touched.append(loans_of(id, was, my, their)) }
  }

  touched
}

fn loans_of(id: Str, base: [Text], mine: [Text], theirs: [Text]) -> List<Loan> {
  (was, my, their) = (by_holder(base), by_holder(mine), by_holder(theirs))
  Set.of(was.keys() + my.keys() + their.keys()).keys().map(holder => Loan {
    id,
    holder,
    base: was.get(holder) else [],
    mine: my.get(holder) else [],
    theirs: their.get(holder) else [],
  })
}

fn by_holder(lines: [Text]) -> Map<Holder, List<Text>> { lines.group_by(line => holder_of(line)) }

fn holder_of(line: Str) -> Holder {
  if loans.read(line) is some(loan) { :borrower(loan.borrower) } else { :uncounted(line) }
}
