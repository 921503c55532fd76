// Writes out a merge that has disagreements, for the librarian to finish in the editor.
import ./doubts { Doubts }
import ./loan_merge
import ./loans
import ./merge
import ./order { Side }
import ./records { Fields, Pieces, advice_mark, divider, mine_marker, theirs_marker }

// `text` is the whole repertoire. It has every change that merged, and both versions of the rest.
// `titles` names the pieces that have a disagreement.
pub data Marked { text: Text, titles: List<Text> }

// What the draft shows of each piece, by id, before it's written out as text.
type Outline = Map<Text, Piece>

type Piece = agreed(Fields) | by_field(Map<Text, Field>) | disputed(mine: Fields?, theirs: Fields?)

type Field =
  | agreed(Text)
  | disputed(base: Text?, mine: Text?, theirs: Text?)
  | by_borrower(loan_merge.Merged)

// A loan that's in doubt is shown as each librarian has it, though the outline has it merged.
type Question { reason: Text, mine: Text?, theirs: Text? }

// One piece's questions, by borrower.
type Questions = Map<Text, Question>

// What's written beside the outline, for the doubts. `loans` and `reasons` go by a piece's id. A
// piece that has a reason is shown twice, as a whole.
type Overlay { preface: Text, loans: Map<Text, Questions>, reasons: Map<Text, Text> }

// `unsure` is as for `doubts.find`.
pub fn mark(
  base: Pieces,
  mine: Pieces,
  theirs: Pieces,
  preferred: Side,
  unsure: Pieces = Pieces(),
) -> Marked {
  // Each librarian's changes are all there for whoever keeps that librarian's versions. Only real
  // disagreements have two versions in the outline, and everything else is merged.
  claim any write(pieces, _) returned text {
    result.text == text and every id: Text {
      keeps_work(base.get(id), mine.get(id), theirs.get(id), pieces.get(id))
        and shows(base.get(id), mine.get(id), theirs.get(id), pieces.get(id))
    }
  }

  found = doubts.find(base, mine, theirs, unsure)
  overlay = Overlay {
    preface: list_taken_away(found, base),
    loans: loan_questions(found, base, mine, theirs),
    reasons: piece_reasons(found, base, unsure),
  }

  var pieces = Outline(), titles = List<Text>()
  ids = order.merge(base.keys(), mine.keys(), theirs.keys(), preferred)
  for at, id in ids {
    invariant every done in ids[..at] {
      keeps_work(base.get(done), mine.get(done), theirs.get(done), pieces.get(done))
        and shows(base.get(done), mine.get(done), theirs.get(done), pieces.get(done))
    }

    invariant every other: Text { not pieces.has(other) or ids[..at].has(other) }

    piece = outline_piece(base.get(id), mine.get(id), theirs.get(id)) else continue
    if piece is not :agreed(_) or overlay.loans.has(id) or overlay.reasons.has(id) {
      titles.push((mine.get(id) else theirs[id])["title"])
    }

    pieces[id] = piece
  }

  Marked { text: write(pieces, overlay), titles }
}

// Returns none for a piece that's deleted, with no disagreement.
fn outline_piece(base: read Fields?, mine: read Fields?, theirs: read Fields?) -> Piece? {
  claim keeps_work(base, mine, theirs, result)
  claim shows(base, mine, theirs, result)

  match merge.merge_piece(base, mine, theirs) {
    :gone => none
    :kept(fields) => :agreed(fields)
    :disputed => if base is some(original) and mine is some(my) and theirs is some(their) {
      :by_field(outline_fields(original, my, their))
    } else {
      :disputed(mine, theirs)
    }
  }
}

fn outline_fields(base: Fields, mine: Fields, theirs: Fields) -> Map<Text, Field> {
  claim every name: Text {
    shows_field(name, base.get(name), mine.get(name), theirs.get(name), result.get(name))
  }

  var fields = Map<Text, Field>()
  names = merge.field_names(base, mine, theirs)
  for at, name in names {
    invariant every done in names[..at] {
      shows_field(done, base.get(done), mine.get(done), theirs.get(done), fields.get(done))
    }

    invariant every other: Text { not fields.has(other) or names[..at].has(other) }

    match merge.merge_field(name, base.get(name), mine.get(name), theirs.get(name)) {
      :gone => {}
      :kept(value) => fields[name] = :agreed(value)
      :disputed =>
        fields[name] = outline_dispute(name, base.get(name), mine.get(name), theirs.get(name))
    }
  }

  fields
}

fn outline_dispute(name: Str, base: read Text?, mine: read Text?, theirs: read Text?) -> Field {
  if name != loans.field { return :disputed(base, mine, theirs) }
  :by_borrower(
    loan_merge.merge(loans.split_field(base), loans.split_field(mine), loans.split_field(theirs))
  )
}

// Returns the questions about each piece that has any, by its id.
fn loan_questions(
  found: Doubts,
  base: Pieces,
  mine: Pieces,
  theirs: Pieces,
) -> Map<Text, Questions> {
  more = if found.taken_away.size > 1 { ", and the others listed at the top" } else { "" }
  var questions = Map<Text, Questions>()
  for id, suspects in found.suspects() {
    my = loans.by_borrower(loans.lines_of_piece(mine.get(id)))
    their = loans.by_borrower(loans.lines_of_piece(theirs.get(id)))
    edit asked = questions.get_or_insert(id, Questions())
    for borrower, at in suspects {
      asked[borrower] = Question {
        reason: "You and someone else both took away {describe(found.taken_away[at], base)}{more}.",
        mine: loans.joined(loans.group(my, borrower)),
        theirs: loans.joined(loans.group(their, borrower)),
      }
    }
  }

  questions
}

fn describe(taken_away: doubts.History, base: Pieces) -> Text {
  line = loans.as_one_line(taken_away.base) else taken_away.base[0]
  "\"{line}\" from {loans.heading(base[taken_away.id])}"
}

// Each question names just one of these, or a long list would be repeated at every one.
fn list_taken_away(found: Doubts, base: Pieces) -> Text {
  if found.added.is_empty() or found.taken_away.size < 2 { return "" }
  lines = found.taken_away.map(loan => "{advice_mark}   {describe(loan, base)}\n")
  "{advice_mark} You and someone else both took away:\n{lines.join("")}\n"
}

fn Question.advice(self) -> Text {
  """
    {advice_mark} {@reason}
    {advice_mark} What only one of you added here may be the same loan. If it's still out, keep it once.

    """
}

const unsure_reason = """
  Someone else changed this piece. One of yours has its title, and another has its other fields.
  {advice_mark} Keep their version, bring it up to date from the right one of yours, and delete that one.
  """

const lookalike_reason =
  "This has the title, or the other fields, of a piece that someone else changed or deleted."

fn piece_reasons(found: Doubts, base: Pieces, unsure: Pieces) -> Map<Text, Text> {
  var reasons = Map<Text, Text>()
  for id in found.lookalikes { reasons[id] = lookalike_reason }
  for id in unsure.keys().filter(id => base.has(id)) { reasons[id] = unsure_reason }
  reasons
}

fn write(pieces: Outline, overlay: Overlay) -> Text {
  no_questions = Questions()
  written = pieces.map((id, piece) => {
    write_piece(id, piece, overlay.loans.get(id) else no_questions, overlay.reasons.get(id))
  })

  overlay.preface + written.join("\n")
}

fn write_piece(id: Str, piece: Piece, questions: Questions, reason: read Text?) -> Text {
  id_line = records.render_field("id", id)
  match piece {
    :agreed(fields) if reason is some(why) => both_pieces(why, id, fields, none, questions)
    :agreed(fields) =>
      fields.map((name, value) => write_field(name, :agreed(value), questions)).join("") + id_line
    :by_field(fields) =>
      fields.map((name, field) => write_field(name, field, questions)).join("") + id_line
    :disputed(mine, theirs) =>
      both_pieces(reason else piece_reason(mine, theirs), id, mine, theirs, questions)
  }
}

fn both_pieces(
  reason: Str,
  id: Str,
  mine: read Fields?,
  theirs: read Fields?,
  questions: Questions,
) -> Text {
  advice = questions.map((_, question) => question.advice()).join("")
  advice + both_versions(
    reason,
    mine.map(fields => records.render_piece(id, fields)),
    theirs.map(fields => records.render_piece(id, fields)),
  )
}

fn write_field(name: Str, field: Field, questions: Questions) -> Text {
  match field {
    :agreed(value) if name == loans.field and not questions.is_empty() =>
      write_loans(loan_merge.Merged { lines: loans.split_field(value), disputed: Map() }, questions)
    :agreed(value) => records.render_field(name, value)
    :disputed(base, mine, theirs) =>
      both_values(field_reason("\"{name}\"", base), name, mine, theirs)
    :by_borrower(merged) => write_loans(merged, questions)
  }
}

// A disagreement goes in the place of that borrower's first line.
fn write_loans(merged: loan_merge.Merged, questions: Questions) -> Text {
  var text = "", shown = Set<Text>()
  for line in merged.lines {
    borrower = loans.borrower_of(line)
    if not shown.has(borrower) and questions.get(borrower) is some(question) {
      text.add(question.advice())
    }

    if merged.disputed.get(borrower) is some(versions) {
      if shown.add(borrower) { text.add(write_disputed_loan(line, versions)) }
    } else if questions.get(borrower) is some(question) {
      if shown.add(borrower) { text.add(write_doubted_loan(question)) }
    } else {
      text.add(records.render_field(loans.field, line))
    }
  }

  text
}

fn write_disputed_loan(first_line: Str, versions: loan_merge.Versions) -> Text {
  subject = if loans.read(first_line) is some(loan) {
    "the loan to {loan.name}"
  } else {
    "the uncounted lines"
  }

  reason = field_reason(subject, loans.joined(versions.base))
  both_values(reason, loans.field, loans.joined(versions.mine), loans.joined(versions.theirs))
}

// A side that has no line never had one, so it isn't marked as deleted.
fn write_doubted_loan(question: Question) -> Text {
  between_markers(
    question.mine.map(value => records.render_field(loans.field, value)) else "",
    question.theirs.map(value => records.render_field(loans.field, value)) else "",
  )
}

fn both_values(reason: Str, name: Str, mine: read Text?, theirs: read Text?) -> Text {
  both_versions(
    reason,
    mine.map(value => records.render_field(name, value)),
    theirs.map(value => records.render_field(name, value)),
  )
}

fn piece_reason(mine: read Fields?, theirs: read Fields?) -> Str {
  if mine is none {
    return "You deleted this piece, and someone else changed it."
  }

  if theirs is none {
    return "You changed this piece, and someone else deleted it."
  }

  "You and someone else each added a piece with this id."
}

fn field_reason(subject: Str, original: read Text?) -> Text {
  value = original else return "You and someone else each filled in {subject}."
  "You and someone else each changed {subject}. It was: {value.replace("\n", " / ")}"
}

fn both_versions(reason: Str, mine: Text?, theirs: Text?) -> Text {
  deleted = "{advice_mark} (deleted)\n"
  "{advice_mark} {reason}\n{between_markers(mine else deleted, theirs else deleted)}"
}

fn between_markers(mine: Str, theirs: Str) -> Text {
  "{mine_marker}\n{mine}{divider}\n{theirs}{theirs_marker}\n"
}

// Every value that a librarian added, changed or removed is that way in their side of the draft.
spec fn keeps_work(base: Fields?, mine: Fields?, theirs: Fields?, piece: Piece?) -> Bool {
  opaque
  every name: Text {
    was = merge.value(base, name)
    my = merge.value(mine, name)
    their = merge.value(theirs, name)
    if merge.goes_by_borrower(name, was, my, their) {
      keeps_loans(was, my, piece, :mine) and keeps_loans(was, their, piece, :theirs)
    } else {
      (my == was or version(piece, name, :mine) == my)
        and (their == was or version(piece, name, :theirs) == their)
    }
  }
}

spec fn keeps_loans(base: Text?, changed: Text?, piece: Piece?, side: Side) -> Bool {
  every borrower: Text {
    loan_merge.agree(loans.listed(changed), loans.listed(base), borrower)
      or loan_merge.same(
        borrower,
        loan_version(piece, borrower, side),
        loans.own(loans.listed(changed), borrower),
      )
  }
}

// The lines that a borrower has once the librarian has kept one side's lines.
spec fn loan_version(piece: Piece?, borrower: Text, side: Side) -> [[u8]] {
  if piece is some(:by_field(fields)) and fields.get("borrowed") is some(:by_borrower(merged)) {
    versions = merged.disputed.get(borrower) else return loans.own(merged.lines, borrower)
    return if side is :mine { versions.mine } else { versions.theirs }
  }

  loans.own(loans.listed(version(piece, "borrowed", side)), borrower)
}

// The value that a field has once the librarian has kept one side's lines.
spec fn version(piece: Piece?, name: Text, side: Side) -> Text? {
  match piece {
    none => none
    some(:agreed(fields)) => fields.get(name)
    some(:disputed(mine, theirs)) => merge.value(if side is :mine { mine } else { theirs }, name)
    some(:by_field(fields)) => match fields.get(name) {
      none => none
      some(:agreed(value)) => value
      some(:disputed(_, mine, theirs)) => if side is :mine { mine } else { theirs }
      some(:by_borrower(_)) => none  // See `loan_version`.
    }
  }
}

spec fn shows(base: Fields?, mine: Fields?, theirs: Fields?, piece: Piece?) -> Bool {
  opaque
  is_disputed = merge.disagree(base, mine, theirs)
  match piece {
    none => not is_disputed and merge.keeps_changes(base, mine, theirs, none)
    some(:agreed(fields)) => not is_disputed and merge.keeps_changes(base, mine, theirs, fields)
    some(:disputed(my, their)) => is_disputed
      and my == mine
      and their == theirs
      and (base is none or mine is none or theirs is none)
    some(:by_field(fields)) => is_disputed
      and base is some(was)
      and mine is some(my)
      and theirs is some(their)
      and every name: Text {
        shows_field(name, was.get(name), my.get(name), their.get(name), fields.get(name))
      }
  }
}

spec fn shows_field(name: Text, base: Text?, mine: Text?, theirs: Text?, field: Field?) -> Bool {
  match field {
    none => merge.keeps_value(name, base, mine, theirs, none)
    some(:agreed(value)) => merge.keeps_value(name, base, mine, theirs, some(value))
    some(:disputed(was, my, their)) => name != "borrowed"
      and merge.differ(base, mine, theirs)
      and (was, my, their) == (base, mine, theirs)
    some(:by_borrower(merged)) => merge.goes_by_borrower(name, base, mine, theirs)
      and every borrower: Text {
        loan_merge.settles(
          loans.listed(base),
          loans.listed(mine),
          loans.listed(theirs),
          merged,
          borrower,
        )
      }
  }
}
