// Decides what a draft of disagreements shows once, as it merged, and what it shows twice.
import ./loan_merge
import ./loans { listed, own, split_field }
import ./merge
import ./order { Side }
import ./records { Fields, Pieces }

// What the draft shows of each piece, by id, before it's written out as text.
pub type Outline = Map<Text, Piece>

pub type Piece = once(Fields) | by_field(Map<Text, Field>) | twice(Twice<Fields>)

// A borrower who is shown `twice` goes in the place of their first line among the `lines`.
pub type Field = once(Text) | by_borrower(lines: List<Text>, twice: LoansTwice) | twice(Twice<Text>)

// By borrower.
pub type LoansTwice = Map<Text, Twice<List<Text>>>

// Both versions of whatever is disputed or in doubt. One that's none is marked as deleted.
pub data Twice<T> { reasons: List<Reason>, mine: T?, theirs: T? }

pub type Reason =
  | both_changed_field(name: Text, was: Text?)
  | both_changed_loan(first_line: Text, was: List<Text>)
  | both_added_piece
  | you_deleted_piece
  | they_deleted_piece
  | unsure_piece
  | lookalike_piece
  | may_be_same_loan(taken_away: Text)

// Why a piece is in doubt as a whole, and why each borrower's lines of it are.
pub data Doubted { whole: Reason? = none, loans: Map<Text, Reason> = Map() }

const no_doubts = Doubted {}

// `doubted` goes by a piece's id.
pub fn make(
  base: Pieces,
  mine: Pieces,
  theirs: Pieces,
  preferred: Side,
  doubted: Map<Text, Doubted>,
) -> Outline {
  // Each librarian's changes are all there for whoever keeps that librarian's versions. Only real
  // disagreements and doubts have two versions, and everything else is merged.
  claim every id: Text { is_outlined(base, mine, theirs, doubted, result, id) }

  var pieces = Outline()
  ids = order.merge(base.keys(), mine.keys(), theirs.keys(), preferred)
  for at, id in ids {
    invariant every done in ids[..at] { is_outlined(base, mine, theirs, doubted, pieces, done) }
    invariant every other: Text { not pieces.has(other) or ids[..at].has(other) }

    about_it = doubted.get(id) else no_doubts
    piece = outline_piece(base.get(id), mine.get(id), theirs.get(id), about_it) else continue
    pieces[id] = piece
  }

  pieces
}

// Returns none for a piece that's deleted, with no disagreement.
fn outline_piece(
  base: read Fields?,
  mine: read Fields?,
  theirs: read Fields?,
  doubted: Doubted,
) -> Piece? {
  claim keeps_work(base, mine, theirs, doubted, result)
  claim shows(base, mine, theirs, doubted, result)

  match merge.merge_piece(base, mine, theirs) {
    :gone => none
    :kept(_) if doubted.whole is not none => outline_whole(mine, theirs, doubted)
    :kept(fields) if doubted.loans.is_empty() => :once(fields)
    :kept(fields) => :by_field(outline_kept_fields(fields, mine, theirs, doubted))
    :disputed => if base is some(original) and mine is some(my) and theirs is some(their) {
      :by_field(outline_fields(original, my, their, doubted))
    } else {
      outline_whole(mine, theirs, doubted)
    }
  }
}

fn outline_whole(mine: read Fields?, theirs: read Fields?, doubted: Doubted) -> Piece {
  reason: Reason = doubted.whole else match (mine, theirs) {
    (none, _) => :you_deleted_piece
    (_, none) => :they_deleted_piece
    else => :both_added_piece
  }

  :twice(Twice { reasons: doubted.loans.values() + [reason], mine, theirs })
}

// The fields of a piece that merged, but has loans in doubt.
fn outline_kept_fields(
  merged: Fields,
  mine: read Fields?,
  theirs: read Fields?,
  doubted: Doubted,
) -> Map<Text, Field> {
  claim every name: Text {
    if merged.get(name) is some(value) {
      result.get(name) is some(field)
        and shows_kept(
          name,
          value,
          merge.value(mine, name),
          merge.value(theirs, name),
          doubted,
          field,
        )
    } else {
      not result.has(name)
    }
  }

  var fields = Map<Text, Field>()
  for name, value in merged {
    fields[name] = outline_kept(name, value, mine?.get(name), theirs?.get(name), doubted)
  }

  fields
}

fn outline_fields(
  base: Fields,
  mine: Fields,
  theirs: Fields,
  doubted: Doubted,
) -> Map<Text, Field> {
  claim every name: Text { shows_field_of(base, mine, theirs, doubted, result, name) }

  var fields = Map<Text, Field>()
  names = merge.field_names(base, mine, theirs)
  for at, name in names {
    invariant every done in names[..at] {
      shows_field_of(base, mine, theirs, doubted, fields, done)
    }

    invariant every other: Text { not fields.has(other) or names[..at].has(other) }

    field =
      outline_field(name, base.get(name), mine.get(name), theirs.get(name), doubted) else continue
    fields[name] = field
  }

  fields
}

// Returns none for a field that's removed, with no disagreement.
fn outline_field(
  name: Str,
  base: read Text?,
  mine: read Text?,
  theirs: read Text?,
  doubted: Doubted,
) -> Field? {
  claim shows_field(name, base, mine, theirs, doubted, result)

  match merge.merge_field(name, base, mine, theirs) {
    :gone => none
    :kept(value) => outline_kept(name, value, mine, theirs, doubted)
    :disputed if name == loans.field => outline_disputed_loans(base, mine, theirs, doubted)
    :disputed => :twice(Twice { reasons: [:both_changed_field(name, base)], mine, theirs })
  }
}

fn outline_kept(
  name: Str,
  value: Text,
  mine: read Text?,
  theirs: read Text?,
  doubted: Doubted,
) -> Field {
  claim shows_kept(name, value, mine, theirs, doubted, result)

  if name != loans.field or doubted.loans.is_empty() { return :once(value) }
  :by_borrower(split_field(value), doubted_loans(mine, theirs, doubted))
}

fn outline_disputed_loans(
  base: read Text?,
  mine: read Text?,
  theirs: read Text?,
  doubted: Doubted,
) -> Field {
  claim result is :by_borrower(lines, twice) and every borrower: Text {
    shows_loan(base, mine, theirs, doubted, lines, twice, borrower)
  }

  merged = loan_merge.merge(split_field(base), split_field(mine), split_field(theirs))
  var both = doubted_loans(mine, theirs, doubted)
  for borrower, versions in merged.disputed {
    invariant every other: Text {
      (merged.disputed.has(other) and _rest.has(other))
        or shows_loan(base, mine, theirs, doubted, merged.lines, both, other)
    }

    both[borrower] = disputed_loan(versions, doubted.loans.get(borrower))
  }

  :by_borrower(merged.lines, both)
}

// A side that has no line never had one, so it isn't marked as deleted.
fn doubted_loans(mine: read Text?, theirs: read Text?, doubted: Doubted) -> LoansTwice {
  claim has_only_doubts(result, mine, theirs, doubted)

  var twice = LoansTwice()
  if doubted.loans.is_empty() { return twice }
  (my, their) = (loans.by_borrower(split_field(mine)), loans.by_borrower(split_field(theirs)))
  for borrower, reason in doubted.loans {
    twice[borrower] = Twice {
      reasons: [reason],
      mine: loans.group(my, borrower),
      theirs: loans.group(their, borrower),
    }
  }

  twice
}

fn disputed_loan(versions: loan_merge.Versions, doubt: read Reason?) -> Twice<List<Text>> {
  loan_merge.Versions { base, mine, theirs } = versions
  reason = Reason.both_changed_loan(mine.first() else theirs[0], base)
  Twice {
    reasons: if doubt is some(first) { [first, reason] } else { [reason] },
    mine: if mine.is_empty() { none } else { mine },
    theirs: if theirs.is_empty() { none } else { theirs },
  }
}

spec fn is_outlined(
  base: Pieces,
  mine: Pieces,
  theirs: Pieces,
  doubted: Map<Text, Doubted>,
  pieces: Outline,
  id: Text,
) -> Bool {
  about_it = doubted.get(id) else no_doubts
  keeps_work(base.get(id), mine.get(id), theirs.get(id), about_it, pieces.get(id))
    and shows(base.get(id), mine.get(id), theirs.get(id), about_it, pieces.get(id))
}

// Every value that a librarian added, changed or removed is that way in their side of the draft.
spec fn keeps_work(
  base: Fields?,
  mine: Fields?,
  theirs: Fields?,
  doubted: Doubted,
  piece: Piece?,
) -> Bool {
  opaque
  every name: Text {
    was = merge.value(base, name)
    my = merge.value(mine, name)
    their = merge.value(theirs, name)
    if is_split(name, was, my, their, doubted) {
      keeps_loans(was, my, piece, :mine) and keeps_loans(was, their, piece, :theirs)
    } else {
      (my == was or version(piece, name, :mine) == my)
        and (their == was or version(piece, name, :theirs) == their)
    }
  }
}

// Loans go borrower by borrower if both librarians changed them, or if one is in doubt.
spec fn is_split(name: Text, base: Text?, mine: Text?, theirs: Text?, doubted: Doubted) -> Bool {
  merge.goes_by_borrower(name, base, mine, theirs)
    or (name == "borrowed" and not doubted.loans.is_empty())
}

spec fn keeps_loans(base: Text?, changed: Text?, piece: Piece?, side: Side) -> Bool {
  every borrower: Text {
    loan_merge.agree(listed(changed), listed(base), borrower)
      or loan_merge.same(
        borrower,
        loan_version(piece, borrower, side),
        own(listed(changed), borrower),
      )
  }
}

// The lines that a borrower has once the librarian has kept one side's lines.
spec fn loan_version(piece: Piece?, borrower: Text, side: Side) -> [[u8]] {
  if piece is some(:by_field(fields))
      and fields.get("borrowed") is some(:by_borrower(lines, twice)) {
    both = twice.get(borrower) else return own(lines, borrower)
    return (if side is :mine { both.mine } else { both.theirs }) else []
  }

  own(listed(version(piece, "borrowed", side)), borrower)
}

// The value that a field has once the librarian has kept one side's lines.
spec fn version(piece: Piece?, name: Text, side: Side) -> Text? {
  match piece {
    none => none
    some(:once(fields)) => fields.get(name)
    some(:twice(both)) => merge.value(if side is :mine { both.mine } else { both.theirs }, name)
    some(:by_field(fields)) => match fields.get(name) {
      none => none
      some(:once(value)) => value
      some(:twice(both)) => if side is :mine { both.mine } else { both.theirs }
      some(:by_borrower(_, _)) => none  // See `loan_version`.
    }
  }
}

spec fn shows(
  base: Fields?,
  mine: Fields?,
  theirs: Fields?,
  doubted: Doubted,
  piece: Piece?,
) -> Bool {
  opaque
  is_disputed = merge.disagree(base, mine, theirs)
  is_whole = base is none or mine is none or theirs is none
  is_kept =
    not is_disputed and merge.keeps_change(base is none, mine is none, theirs is none, false)
  match piece {
    none => not is_disputed and merge.keeps_changes(base, mine, theirs, none)
    some(:once(fields)) => not is_disputed and merge.keeps_changes(base, mine, theirs, fields)
    some(:twice(both)) => ((is_disputed and is_whole) or (is_kept and doubted.whole is not none))
      and both.mine == mine
      and both.theirs == theirs
    some(:by_field(fields)) => ((is_disputed and not is_whole)
        or (is_kept and not doubted.loans.is_empty()))
      and every name: Text { shows_field_of(base, mine, theirs, doubted, fields, name) }
  }
}

spec fn shows_field_of(
  base: Fields?,
  mine: Fields?,
  theirs: Fields?,
  doubted: Doubted,
  fields: Map<Text, Field>,
  name: Text,
) -> Bool {
  (was, my, their) = (merge.value(base, name), merge.value(mine, name), merge.value(theirs, name))
  shows_field(name, was, my, their, doubted, fields.get(name))
}

spec fn shows_field(
  name: Text,
  base: Text?,
  mine: Text?,
  theirs: Text?,
  doubted: Doubted,
  field: Field?,
) -> Bool {
  match field {
    none => merge.keeps_value(name, base, mine, theirs, none)
    some(:once(value)) => merge.keeps_value(name, base, mine, theirs, some(value))
    some(:twice(both)) => name != "borrowed"
      and merge.differ(base, mine, theirs)
      and both == Twice { reasons: [:both_changed_field(name, base)], mine, theirs }
    some(:by_borrower(lines, twice)) => is_split(name, base, mine, theirs, doubted)
      and (merge.differ(base, mine, theirs)
        or lines == listed(if mine == base { theirs } else { mine }))
      and every borrower: Text {
        shows_loan(base, mine, theirs, doubted, lines, twice, borrower)
      }
  }
}

// The field has the value that merged, and only the loans that are in doubt are there twice.
spec fn shows_kept(
  name: Text,
  value: Text,
  mine: Text?,
  theirs: Text?,
  doubted: Doubted,
  field: Field,
) -> Bool {
  if name != "borrowed" or doubted.loans.is_empty() { return field == :once(value) }
  field is :by_borrower(lines, twice)
    and lines == listed(value)
    and has_only_doubts(twice, mine, theirs, doubted)
}

spec fn has_only_doubts(twice: LoansTwice, mine: Text?, theirs: Text?, doubted: Doubted) -> Bool {
  every borrower: Text {
    if twice.get(borrower) is some(both) {
      doubted.loans.has(borrower) and has_both_loans(both, mine, theirs, borrower)
    }
  }
}

spec fn shows_loan(
  base: Text?,
  mine: Text?,
  theirs: Text?,
  doubted: Doubted,
  lines: [[u8]],
  twice: LoansTwice,
  borrower: Text,
) -> Bool {
  if loan_merge.disagree(listed(base), listed(mine), listed(theirs), borrower) {
    return twice.get(borrower) is some(both)
      and has_both_loans(both, mine, theirs, borrower)
      and both.reasons.last() is some(:both_changed_loan(_, was))
      and was == own(listed(base), borrower)
      and own(lines, borrower).size > 0
  }

  loan_merge.keeps_change(listed(base), listed(mine), listed(theirs), lines, borrower)
    and if twice.get(borrower) is some(both) {
      doubted.loans.has(borrower) and has_both_loans(both, mine, theirs, borrower)
    }
}

spec fn has_both_loans(
  both: Twice<List<Text>>,
  mine: Text?,
  theirs: Text?,
  borrower: Text,
) -> Bool {
  (both.mine else []) == own(listed(mine), borrower)
    and (both.theirs else []) == own(listed(theirs), borrower)
}
