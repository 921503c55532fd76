// Finds what would merge quietly, but may be two changes to one thing that has no id. A merge takes
// correcting a loan's name, or moving it, for one return and an unrelated loan. And it takes a new
// piece that couldn't be recognized for one deletion and an unrelated piece.
import ./likeness
import ./loans { own, sum_of }
import ./records { Pieces }

// What a `borrowed` line is known by.
pub type Holder = borrower(Text) | uncounted(line: Text)

// The lines that one holder has in each version of the piece with this id.
pub data Loan { id: Text, holder: Holder, base: List<Text>, mine: List<Text>, theirs: List<Text> }

// Both librarians took away each loan in `taken_away`. Only one of them added or increased each in
// `added`, and it has the piece or the holder of one that was taken away. `lookalikes` has the ids
// of pieces that only I added, which may be an unsure piece.
pub data Doubts { taken_away: List<Loan>, added: List<Loan>, lookalikes: List<Text> }

pub fn Doubts.are_none(self) -> Bool { @added.is_empty() and @lookalikes.is_empty() }

// `unsure` has the pieces that `mine` lacks only because they could be either of two there.
pub fn find(base: Pieces, mine: Pieces, theirs: Pieces, unsure: Pieces = Pieces()) -> Doubts {
  claim if result.are_none() { hides_no_loan(base, mine, theirs) }

  touched = touched_loans(base, mine, theirs)
  taken_away = touched.filter(loan => loan.is_taken_away())
  ids = Set.of(taken_away.map(loan => copy loan.id))
  holders = Set.of(taken_away.map(loan => copy loan.holder))
  added = touched.filter(loan => (ids.has(loan.id) or holders.has(loan.holder)) and loan.is_added())
  Doubts { taken_away, added, lookalikes: lookalikes(base, mine, theirs, unsure) }
}

// If they edited an unsure piece, the merge finds that it disagrees with deleting it. This is for
// one that they deleted, or that's only in their version, after an interrupted save.
fn lookalikes(base: Pieces, mine: Pieces, theirs: Pieces, unsure: Pieces) -> List<Text> {
  originals = unsure.keys().filter(id => base.has(id) != theirs.has(id)).map(id => copy unsure[id])
  if originals.is_empty() { return [] }
  likeness.lookalikes(mine, originals).filter(id => not base.has(id) and not theirs.has(id))
}

fn Loan.is_taken_away(self) -> Bool {
  match @holder {
    :borrower(_) => not @base.is_empty() and @mine.is_empty() and @theirs.is_empty()
    :uncounted(_) => @mine.size < @base.size and @theirs.size < @base.size
  }
}

fn Loan.is_added(self) -> Bool {
  claim result or is_no_higher(@base, @mine, @theirs) by {
    permutation_sum(@mine, @theirs, line => loans.counted(line))
  }

  (has_more(@mine, @base) or has_more(@theirs, @base)) and @mine.sorted() != @theirs.sorted()
}

fn has_more(lines: [Text], base: [Text]) -> Bool {
  lines.size > base.size or loans.total_copies(lines) > loans.total_copies(base)
}

// Every loan of each piece whose `borrowed` lines someone changed.
fn touched_loans(base: Pieces, mine: Pieces, theirs: Pieces) -> List<Loan> {
  claim every id: Text, borrower: Text { is_listed(result, base, mine, theirs, id, borrower) }

  var touched = List<Loan>()
  ids = Set.of(base.keys() + mine.keys() + theirs.keys()).keys()
  for at, id in ids {
    invariant every done in ids[..at] {
      every borrower: Text { is_listed(touched, base, mine, theirs, done, borrower) }
    }

    (was, my, their) = (
      loans.lines_of_piece(base.get(id)),
      loans.lines_of_piece(mine.get(id)),
      loans.lines_of_piece(theirs.get(id)),
    )
    if my != was or their != was { touched.append(loans_of(id, was, my, their)) }
  }

  touched
}

fn loans_of(id: Str, base: [Text], mine: [Text], theirs: [Text]) -> List<Loan> {
  claim every borrower: Text {
    has_loan(result, id, borrower, own(base, borrower), own(mine, borrower), own(theirs, borrower))
  }

  (was, my, their) = (by_holder(base), by_holder(mine), by_holder(theirs))
  holders = Set.of(was.keys() + my.keys() + their.keys()).keys()
  found = holders.map(holder => Loan {
    id,
    holder,
    base: was.get(holder) else [],
    mine: my.get(holder) else [],
    theirs: their.get(holder) else [],
  })

  prove every borrower: Text {
    has_loan(found, id, borrower, own(base, borrower), own(mine, borrower), own(theirs, borrower))
  } by {
    if holders.find(:borrower(borrower)) is some(at) {
      prove found[at].holder == :borrower(borrower) and found.has(found[at])
    }
  }

  found
}

fn by_holder(lines: [Text]) -> Map<Holder, List<Text>> {
  claim every borrower: Text {
    borrower == loans.uncounted or (result.get(:borrower(borrower)) else []) == own(lines, borrower)
  }

  lines.group_by(line => holder_of(line))
}

fn holder_of(line: Str) -> Holder {
  if loans.read(line) is some(loan) { :borrower(loan.borrower) } else { :uncounted(line) }
}

// If both took away a borrower's whole loan of a piece, then neither alone has more copies out to
// anyone on that piece, or to that borrower on another.
pub spec fn hides_no_loan(base: Pieces, mine: Pieces, theirs: Pieces) -> Bool {
  every from: Text, gone: Text, id: Text, borrower: Text {
    was_taken_away = gone != loans.uncounted
      and lent(base, from, gone).size > 0
      and lent(mine, from, gone).size == 0
      and lent(theirs, from, gone).size == 0
    if was_taken_away and borrower != loans.uncounted and (id == from or borrower == gone) {
      is_no_higher(lent(base, id, borrower), lent(mine, id, borrower), lent(theirs, id, borrower))
    }
  }
}

// Both have as many copies out, or neither has more than there were.
spec fn is_no_higher(base: [[u8]], mine: [[u8]], theirs: [[u8]]) -> Bool {
  sum_of(mine) == sum_of(theirs) or max(sum_of(mine), sum_of(theirs)) <= sum_of(base)
}

spec fn lent(pieces: Pieces, id: Text, borrower: Text) -> [[u8]] {
  if pieces.get(id) is some(piece) {
    own(loans.listed(piece.get("borrowed")), borrower)
  } else {
    []
  }
}

spec fn is_listed(
  found: [Loan],
  base: Pieces,
  mine: Pieces,
  theirs: Pieces,
  id: Text,
  borrower: Text,
) -> Bool {
  has_loan(
    found,
    id,
    borrower,
    lent(base, id, borrower),
    lent(mine, id, borrower),
    lent(theirs, id, borrower),
  )
}

// `found` has these versions of a borrower's lines, if anyone changed them.
spec fn has_loan(
  found: [Loan],
  id: Text,
  borrower: Text,
  base: [[u8]],
  mine: [[u8]],
  theirs: [[u8]],
) -> Bool {
  borrower == loans.uncounted or (mine == base and theirs == base) or any loan in found {
    loan.id == id
      and loan.holder == :borrower(borrower)
      and loan.base == base
      and loan.mine == mine
      and loan.theirs == theirs
  }
}
