// The three-way merge. `base` is what a draft began with, `mine` is the draft, and `theirs` is what
// the shared file has now.
import ./loan_merge
import ./loans
import ./order { Side }
import ./records { Fields, Pieces, have_titles }

// What becomes of one piece, or of one field.
pub type Outcome<T> = gone | kept(T) | disputed

// Returns none if the librarian has a disagreement to settle.
pub fn merge(base: Pieces, mine: Pieces, theirs: Pieces, preferred: Side) -> Pieces? {
  claim if result is some(merged) { keeps_all_changes(base, mine, theirs, merged) }

  // The librarian is asked exactly when there's a real disagreement.
  claim (result is none) == has_disagreement(base, mine, theirs)

  // A piece with no title would make the file unreadable for everyone.
  claim if result is some(merged) and have_titles(mine) and have_titles(theirs) {
    have_titles(merged)
  }

  var merged = Pieces()
  ids = order.merge(base.keys(), mine.keys(), theirs.keys(), preferred)
  for at, id in ids {
    invariant every done in ids[..at] {
      not disagree(base.get(done), mine.get(done), theirs.get(done))
        and keeps_changes(base.get(done), mine.get(done), theirs.get(done), merged.get(done))
    }

    invariant every other: Text { not merged.has(other) or ids[..at].has(other) }

    match merge_piece(base.get(id), mine.get(id), theirs.get(id)) {
      :gone => {}
      :kept(fields) => merged[id] = fields
      :disputed => return none
    }
  }

  merged
}

pub fn merge_piece(
  base: read Fields?,
  mine: read Fields?,
  theirs: read Fields?,
) -> Outcome<Fields> {
  claim (result is :disputed) == disagree(base, mine, theirs)
  claim if result is :gone { keeps_changes(base, mine, theirs, none) }
  claim if result is :kept(fields) { keeps_changes(base, mine, theirs, fields) }

  if base is some(original) and mine is some(my_fields) and theirs is some(their_fields) {
    return :kept(merge_fields(original, my_fields, their_fields) else return :disputed)
  }

  // Someone added or deleted the piece, so it's judged as a whole.
  match (base, mine, theirs) {
    (some(was), some(kept), none) | (some(was), none, some(kept)) if are_alike(kept, was) => :gone
    (none, some(my), some(their)) if are_alike(my, their) => :kept(my)
    else => choose(base, mine, theirs)
  }
}

// Moving a piece's loans about doesn't change it.
fn are_alike(one: Fields, other: Fields) -> Bool {
  claim result == is_same_piece(one, other)
  claim if result { one.has("borrowed") == other.has("borrowed") } by {
    prove every line in loans.listed(one.get("borrowed")) {
      loans.own(loans.listed(one.get("borrowed")), loans.owner(line)).size > 0
    }

    prove every line in loans.listed(other.get("borrowed")) {
      loans.own(loans.listed(other.get("borrowed")), loans.owner(line)).size > 0
    }
  }

  if one == other { return true }
  (one.keys() + other.keys()).all(name => name == loans.field or one.get(name) == other.get(name))
    and loan_merge.are_alike(loans.lines_of_piece(one), loans.lines_of_piece(other))
}

fn merge_fields(base: Fields, mine: Fields, theirs: Fields) -> Fields? {
  claim (result is none) == any name: Text {
    clash(name, base.get(name), mine.get(name), theirs.get(name))
  }

  claim if result is some(merged) {
    every name: Text {
      keeps_value(name, base.get(name), mine.get(name), theirs.get(name), merged.get(name))
    }
  }

  var merged = Fields()
  names = field_names(base, mine, theirs)
  for at, name in names {
    invariant every done in names[..at] {
      not clash(done, base.get(done), mine.get(done), theirs.get(done))
        and keeps_value(done, base.get(done), mine.get(done), theirs.get(done), merged.get(done))
    }

    invariant every other: Text { not merged.has(other) or names[..at].has(other) }

    match merge_field(name, base.get(name), mine.get(name), theirs.get(name)) {
      :gone => {}
      :kept(text) => merged[name] = text
      :disputed => return none
    }
  }

  merged
}

pub fn merge_field(
  name: Str,
  base: read Text?,
  mine: read Text?,
  theirs: read Text?,
) -> Outcome<Text> {
  claim (result is :disputed) == clash(name, base, mine, theirs)
  claim if result is :gone { keeps_value(name, base, mine, theirs, none) }
  claim if result is :kept(text) { keeps_value(name, base, mine, theirs, text) }

  whole = choose(base, mine, theirs)
  if name != loans.field or whole is not :disputed { return whole }

  merged =
    loan_merge.merge(loans.split_field(base), loans.split_field(mine), loans.split_field(theirs))
  if not merged.disputed.is_empty() { return :disputed }
  if loans.joined(merged.lines) is some(borrowed) { :kept(borrowed) } else { :gone }
}

// The order of a piece's lines is never worth a question.
pub fn field_names(base: Fields, mine: Fields, theirs: Fields) -> List<Text> {
  order.merge(base.keys(), mine.keys(), theirs.keys(), :mine)
}

// Takes the version of whoever changed it.
fn choose<T: Equal + Copy>(base: read T?, mine: read T?, theirs: read T?) -> Outcome<T> {
  if mine != base and theirs != base and mine != theirs { return :disputed }
  chosen = if mine == base { theirs } else { mine }
  if chosen is some(version) { :kept(version) } else { :gone }
}

// Nobody's change is lost, and what nobody changed stays as it was. A change may add, edit or
// remove a field, or a whole piece.
pub spec fn keeps_all_changes(base: Pieces, mine: Pieces, theirs: Pieces, merged: Pieces) -> Bool {
  every id: Text {
    keeps_changes(base.get(id), mine.get(id), theirs.get(id), merged.get(id))
  }
}

pub spec fn has_disagreement(base: Pieces, mine: Pieces, theirs: Pieces) -> Bool {
  any id: Text { disagree(base.get(id), mine.get(id), theirs.get(id)) }
}

pub spec fn value(piece: Fields?, name: Text) -> Text? {
  if piece is some(fields) { fields.get(name) } else { none }
}

pub spec fn keeps_changes(base: Fields?, mine: Fields?, theirs: Fields?, merged: Fields?) -> Bool {
  keeps_change(base is none, mine is none, theirs is none, merged is none) and every name: Text {
    keeps_value(
      name,
      value(base, name),
      value(mine, name),
      value(theirs, name),
      value(merged, name),
    )
  }
}

pub spec fn differ(base: Text?, mine: Text?, theirs: Text?) -> Bool {
  mine != base and theirs != base and mine != theirs
}

// If both changed a piece's loans, the rules for a field hold of each borrower's lines.
pub spec fn goes_by_borrower(name: Text, base: Text?, mine: Text?, theirs: Text?) -> Bool {
  name == "borrowed" and differ(base, mine, theirs)
}

pub spec fn clash(name: Text, base: Text?, mine: Text?, theirs: Text?) -> Bool {
  if not goes_by_borrower(name, base, mine, theirs) { return differ(base, mine, theirs) }
  any borrower: Text {
    loan_merge.disagree(loans.listed(base), loans.listed(mine), loans.listed(theirs), borrower)
  }
}

pub spec fn keeps_value(
  name: Text,
  base: Text?,
  mine: Text?,
  theirs: Text?,
  merged: Text?,
) -> Bool {
  if not goes_by_borrower(name, base, mine, theirs) {
    return keeps_change(base, mine, theirs, merged)
  }

  every borrower: Text {
    loan_merge.keeps_change(
      loans.listed(base),
      loans.listed(mine),
      loans.listed(theirs),
      loans.listed(merged),
      borrower,
    )
  }
}

spec fn is_same_piece(one: Fields, other: Fields) -> Bool {
  (every name: Text { name == "borrowed" or one.get(name) == other.get(name) })
    and every borrower: Text {
      loan_merge.agree(
        loans.listed(one.get("borrowed")),
        loans.listed(other.get("borrowed")),
        borrower,
      )
    }
}

pub spec fn keeps_change<T: Exact + Equal>(base: T, mine: T, theirs: T, merged: T) -> Bool {
  (mine == base or merged == mine)
    and (theirs == base or merged == theirs)
    and (mine != base or theirs != base or merged == base)
}

pub spec fn disagree(base: Fields?, mine: Fields?, theirs: Fields?) -> Bool {
  match (base, mine, theirs) {
    // Both changed one field, in different ways.
    (some(was), some(my), some(their)) => any name: Text {
      clash(name, was.get(name), my.get(name), their.get(name))
    }
    // One edited a piece that the other deleted.
    (some(was), some(edited), none) | (some(was), none, some(edited)) =>
      not is_same_piece(edited, was)
    // Both added a piece, with the same id and different contents.
    (none, some(my), some(their)) => not is_same_piece(my, their)
    else => false
  }
}
