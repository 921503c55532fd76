// Finds the losses that hold up a save until the librarian confirms them.
import ./loans
import ./records { Pieces }

// A slip in the editor or a full disk can empty a draft, which would pass for deleting its pieces.
pub fn looks_cut_short(base: Pieces, mine: Pieces) -> Bool {
  is_most(base.count((id, _) => not mine.has(id)), base)
}

// The same can happen to the shared file. If it has, this returns the ids of the pieces that only
// it has lost.
pub fn missing_if_cut_short(base: Pieces, mine: Pieces, theirs: Pieces) -> List<Text>? {
  claim (result is not none) == lacks_most(base, mine, theirs)
  claim if result is some(ids) {
    every id: Text {
      ids.has(id) == (base.has(id) and mine.has(id) and not theirs.has(id))
    }
  }

  missing = base.keys().filter(id => mine.has(id) and not theirs.has(id))
  if is_most(missing.size, base) { missing } else { none }
}

fn is_most(count: Size, base: Pieces) -> Bool { count > 1 and count * 2 > base.size }

pub spec fn lacks_most(base: Pieces, mine: Pieces, theirs: Pieces) -> Bool {
  lost = base.keys().count(id => mine.has(id) and not theirs.has(id))
  lost >= 2 and lost > base.size - lost
}

// Names each deleted piece that has loans, and its borrowers.
pub fn deleted_loans(base: Pieces, mine: Pieces) -> List<Text> {
  claim result.is_empty() == keeps_lent_pieces(base, mine)

  var lines = List<Text>()
  for id, piece in base {
    if not mine.has(id) and loans.out(piece) > 0 {
      lines.push("{loans.heading(piece)}: {loans.describe_borrowers(piece).join("; ")}")
    }
  }

  lines
}

pub spec fn keeps_lent_pieces(base: Pieces, mine: Pieces) -> Bool {
  every id, piece in base {
    mine.has(id) or loans.sum_of(loans.listed(piece.get("borrowed"))) <= 0
  }
}

test "only deleting more than half of the pieces, and more than one, looks like a slip" {
  (had, kept, is_slip) =
    each((1, 0, false), (2, 0, true), (3, 2, false), (3, 1, true), (4, 2, false), (5, 2, true))
  piece = "title: A\n\n"
  expect looks_cut_short(
    records.parse(piece.repeat(had), ""),
    records.parse(piece.repeat(kept), ""),
  ) == is_slip
}
