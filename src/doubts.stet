// Finds what would merge quietly, but may be two changes to one thing that has no id. A merge takes
// correcting a loan's name, or moving it, for one return and an unrelated loan. And it takes a new
// piece that couldn't be recognized for one deletion and an unrelated piece.
import ./likeness
import ./loans { Groups, by_borrower, group, own, sum_of, uncounted }
import ./records { Pieces }

// The lines of one loan in each version of the piece with this id. A borrower's lines are one loan.
// An uncounted line, with any repeats of it, is a loan of its own.
pub data History {
  id: Text,
  borrower: Text,
  base: List<Text>,
  mine: List<Text>,
  theirs: List<Text>,
}

// Both librarians took away each loan in `taken_away`. Only one of them added or increased each in
// `added`, and it has the piece or the label of one that was taken away. `lookalikes` has the ids
// of pieces that only I added, which may be an unsure piece.
pub data Doubts { taken_away: List<History>, added: List<History>, lookalikes: List<Text> }

pub fn Doubts.are_none(self) -> Bool { @added.is_empty() and @lookalikes.is_empty() }

// `unsure` has the pieces that `mine` lacks only because they could be either of two there.
pub fn find(base: Pieces, mine: Pieces, theirs: Pieces, unsure: Pieces = Pieces()) -> Doubts {
  claim if result.are_none() { hides_no_loan(base, mine, theirs) }

  touched = touched_loans(base, mine, theirs)
  taken_away = touched.filter(loan => loan.is_taken_away())
  added = added_beside(taken_away, touched)
  Doubts { taken_away, added, lookalikes: lookalikes(base, mine, theirs, unsure) }
}

// The `touched` loans that one librarian added or increased, and that may be in `taken_away`.
fn added_beside(taken_away: [History], touched: [History]) -> List<History> {
  claim every gone in taken_away {
    every loan in touched {
      is_related =
        loan.id == gone.id or (loan.borrower == gone.borrower and loan.borrower != uncounted)
      if is_related and result.is_empty() { is_no_higher(loan.base, loan.mine, loan.theirs) }
    }
  }

  if taken_away.is_empty() { return [] }
  ids = Set.of(taken_away.map(loan => copy loan.id))
  labels = Set.of(taken_away.map(loan => loan.label()))
  touched.filter(loan => (ids.has(loan.id) or labels.has(loan.label())) and loan.is_added())
}

// The borrowers whose lines of a piece are in doubt. Each has the position in `taken_away` of a
// loan that those lines may really be.
pub type Suspects = Map<Text, Int>

// Returns the suspects of each piece that has any, by its id.
pub fn Doubts.suspects(self) -> Map<Text, Suspects> {
  var first_by_piece = Map<Text, Int>(), first_by_label = Map<(Text, Text), Int>()
  for at, loan in reverse @taken_away {
    first_by_piece[loan.id] = at
    first_by_label[loan.label()] = at
  }

  var found = Map<Text, Suspects>()
  for loan in @added {
    edit suspects = found.get_or_insert(loan.id, Suspects())
    if suspects.has(loan.borrower) { continue }
    suspects[loan.borrower] = first_by_label.get(loan.label()) else first_by_piece[loan.id]
  }

  found
}

// If they edited an unsure piece, the merge finds that it disagrees with deleting it. This is for
// one that they deleted, or that's only in their version, after an interrupted save.
fn lookalikes(base: Pieces, mine: Pieces, theirs: Pieces, unsure: Pieces) -> List<Text> {
  originals = unsure.keys().filter(id => base.has(id) != theirs.has(id)).map(id => copy unsure[id])
  if originals.is_empty() { return [] }
  likeness.lookalikes(mine, originals).filter(id => not base.has(id) and not theirs.has(id))
}

fn History.first_line(self) -> Str { @base.first() else @mine.first() else @theirs[0] }

// What a loan is known by if it's moved to another piece.
fn History.label(self) -> (Text, Text) {
  claim @borrower == uncounted or result == (@borrower, "")

  (@borrower, if @borrower == uncounted { @first_line() } else { "" })
}

fn History.is_taken_away(self) -> Bool {
  if @borrower == uncounted { return @mine.size < @base.size and @theirs.size < @base.size }
  not @base.is_empty() and @mine.is_empty() and @theirs.is_empty()
}

fn History.is_added(self) -> Bool {
  claim result or is_no_higher(@base, @mine, @theirs) by {
    permutation_sum(@mine, @theirs, line => loans.counted(line))
  }

  (has_more(@mine, @base) or has_more(@theirs, @base)) and @mine.sorted() != @theirs.sorted()
}

fn has_more(lines: [Text], base: [Text]) -> Bool {
  lines.size > base.size or loans.total_copies(lines) > loans.total_copies(base)
}

// Every loan that someone changed, and perhaps others on the same pieces.
fn touched_loans(base: Pieces, mine: Pieces, theirs: Pieces) -> List<History> {
  claim every id: Text, borrower: Text { is_listed(result, base, mine, theirs, id, borrower) }

  var touched = List<History>()
  ids = Set.of(base.keys() + mine.keys() + theirs.keys()).into_list()
  for at, id in ids {
    invariant every done in ids[..at] {
      every borrower: Text { is_listed(touched, base, mine, theirs, done, borrower) }
    }

    (was, my, their) = (
      loans.lines_of_piece(base.get(id)),
      loans.lines_of_piece(mine.get(id)),
      loans.lines_of_piece(theirs.get(id)),
    )
    if my != was or their != was { touched.append(loans_of(id, was, my, their)) }
  }

  touched
}

// The loans are in the order of their first lines, which the advice follows.
fn loans_of(id: Str, base: [Text], mine: [Text], theirs: [Text]) -> List<History> {
  claim every borrower: Text {
    has_loan(result, id, borrower, own(base, borrower), own(mine, borrower), own(theirs, borrower))
  }

  (was, my, their) = (by_borrower(base), by_borrower(mine), by_borrower(theirs))
  counted = counted_loans(id, was, my, their)
  others = uncounted_loans(id, group(was, uncounted), group(my, uncounted), group(their, uncounted))
  if counted.is_empty() or others.is_empty() { return counted + others }

  lines = Set.of(base + mine + theirs)
  var found = counted + others
  found.sort_by_int(loan => lines.position(loan.first_line()) else panic("it's one of these lines"))
  found
}

fn counted_loans(id: Str, base: Groups, mine: Groups, theirs: Groups) -> List<History> {
  claim every borrower: Text {
    has_loan(
      result,
      id,
      borrower,
      group(base, borrower),
      group(mine, borrower),
      group(theirs, borrower),
    )
  }

  var borrowers = Set.of(base.keys() + mine.keys() + theirs.keys()).into_list()
  borrowers.retain(borrower => {
    was = base.get(borrower)
    borrower != uncounted and (mine.get(borrower) != was or theirs.get(borrower) != was)
  })

  borrowers.map(borrower => History {
    id,
    borrower,
    base: group(base, borrower),
    mine: group(mine, borrower),
    theirs: group(theirs, borrower),
  })
}

fn uncounted_loans(id: Str, base: [Text], mine: [Text], theirs: [Text]) -> List<History> {
  if mine == base and theirs == base { return [] }
  (was, my, their) = (repeats(base), repeats(mine), repeats(theirs))
  Set.of(base + mine + theirs).map(line => History {
    id,
    borrower: uncounted,
    base: was.get(line) else [],
    mine: my.get(line) else [],
    theirs: their.get(line) else [],
  })
}

fn repeats(lines: [Text]) -> Map<Text, List<Text>> { lines.group_by(line => copy line) }

// If both took away a borrower's whole loan of a piece, then neither alone has more copies out to
// anyone on that piece, or to that borrower on another.
pub spec fn hides_no_loan(base: Pieces, mine: Pieces, theirs: Pieces) -> Bool {
  every from: Text, gone: Text, id: Text, borrower: Text {
    was_taken_away = gone != uncounted
      and lent(base, from, gone).size > 0
      and lent(mine, from, gone).size == 0
      and lent(theirs, from, gone).size == 0
    if was_taken_away and borrower != uncounted and (id == from or borrower == gone) {
      is_no_higher(lent(base, id, borrower), lent(mine, id, borrower), lent(theirs, id, borrower))
    }
  }
}

// Both have as many copies out, or neither has more than there were.
spec fn is_no_higher(base: [[u8]], mine: [[u8]], theirs: [[u8]]) -> Bool {
  sum_of(mine) == sum_of(theirs) or max(sum_of(mine), sum_of(theirs)) <= sum_of(base)
}

spec fn lent(pieces: Pieces, id: Text, borrower: Text) -> [[u8]] {
  if pieces.get(id) is some(piece) {
    own(loans.listed(piece.get("borrowed")), borrower)
  } else {
    []
  }
}

spec fn is_listed(
  found: [History],
  base: Pieces,
  mine: Pieces,
  theirs: Pieces,
  id: Text,
  borrower: Text,
) -> Bool {
  has_loan(
    found,
    id,
    borrower,
    lent(base, id, borrower),
    lent(mine, id, borrower),
    lent(theirs, id, borrower),
  )
}

// `found` has these versions of a borrower's lines, if anyone changed them.
spec fn has_loan(
  found: [History],
  id: Text,
  borrower: Text,
  base: [[u8]],
  mine: [[u8]],
  theirs: [[u8]],
) -> Bool {
  borrower == uncounted or (mine == base and theirs == base) or any loan in found {
    loan.id == id
      and loan.borrower == borrower
      and loan.base == base
      and loan.mine == mine
      and loan.theirs == theirs
  }
}
