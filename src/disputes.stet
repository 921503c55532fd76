// Writes out a merge that has disagreements, for the librarian to finish in the editor.
import ./doubts { Doubts }
import ./loans
import ./order { Side }
import ./outline { Doubted, Field, LoansTwice, Outline, Piece, Reason, Twice }
import ./records { Pieces, advice_mark, divider, mine_marker, render_field, theirs_marker }

// `text` is the whole repertoire. It has every change that merged, and both versions of the rest.
// `titles` names the pieces that have a disagreement.
pub data Marked { text: Text, titles: List<Text> }

// `unsure` is as for `doubts.find`.
pub fn mark(
  base: Pieces,
  mine: Pieces,
  theirs: Pieces,
  preferred: Side,
  unsure: Pieces = Pieces(),
) -> Marked {
  // What's written is the outline of these very versions.
  claim any write(_, written) returned text {
    result.text == text and any outline.make(was, my, their, _, _) returned pieces {
      identical((was, my, their, written), (base, mine, theirs, pieces))
    }
  }

  found = doubts.find(base, mine, theirs, unsure)
  taken_away = if found.added.is_empty() {
    []
  } else {
    found.taken_away.map(loan => describe(loan, base))
  }

  pieces =
    outline.make(base, mine, theirs, preferred, doubts_by_piece(found, taken_away, base, unsure))
  titles = pieces.filter_map((id, piece) => {
    if piece is :once(_) { none } else { copy (mine.get(id) else theirs[id])["title"] }
  })

  Marked { text: write(list_taken_away(taken_away), pieces), titles }
}

// `taken_away` describes each of the loans in `found.taken_away`.
fn doubts_by_piece(
  found: Doubts,
  taken_away: [Text],
  base: Pieces,
  unsure: Pieces,
) -> Map<Text, Doubted> {
  var doubted = Map<Text, Doubted>()
  for id in found.lookalikes { doubted[id] = Doubted { whole: :lookalike_piece } }
  for id in unsure.keys().filter(id => base.has(id)) {
    doubted[id] = Doubted { whole: :unsure_piece }
  }

  more = if taken_away.size > 1 { ", and the others listed at the top" } else { "" }
  for id, suspects in found.suspects() {
    edit piece = doubted.get_or_insert(id, Doubted {})
    for borrower, at in suspects {
      piece.loans[borrower] = :may_be_same_loan(taken_away[at] + more)
    }
  }

  doubted
}

fn describe(taken_away: doubts.History, base: Pieces) -> Text {
  line = loans.as_one_line(taken_away.base) else taken_away.base[0]
  "\"{line}\" from {loans.heading(base[taken_away.id])}"
}

// Each doubt names just one of these, or a long list would be repeated at every one.
fn list_taken_away(taken_away: [Text]) -> Text {
  if taken_away.size < 2 { return "" }
  lines = taken_away.map(loan => "{advice_mark}   {loan}\n")
  "{advice_mark} You and someone else both took away:\n{lines.join("")}\n"
}

fn write(preface: Str, pieces: Outline) -> Text {
  preface + pieces.map((id, piece) => write_piece(id, piece)).join("\n")
}

fn write_piece(id: Str, piece: Piece) -> Text {
  match piece {
    :once(fields) => records.render_piece(id, fields)
    :by_field(fields) =>
      fields.map((name, field) => write_field(name, field)).join("") + render_field("id", id)
    :twice(twice) => write_twice(twice, fields => records.render_piece(id, fields))
  }
}

fn write_field(name: Str, field: Field) -> Text {
  match field {
    :once(value) => render_field(name, value)
    :by_borrower(lines, twice) => write_loans(lines, twice)
    :twice(twice) => write_twice(twice, value => render_field(name, value))
  }
}

fn write_loans(lines: [Text], twice: LoansTwice) -> Text {
  var text = "", shown = Set<Text>()
  for line in lines {
    borrower = loans.borrower_of(line)
    if twice.get(borrower) is some(both) {
      if not shown.add(borrower) { continue }
      text.add(
        write_twice(both, side => side.map(loan => render_field(loans.field, loan)).join(""))
      )
    } else {
      text.add(render_field(loans.field, line))
    }
  }

  text
}

const deleted = "{advice_mark} (deleted)\n"

fn write_twice<T>(twice: Twice<T>, render: fn(T) -> Text) -> Text {
  var advice = ""
  for reason in twice.reasons { advice.add("{advice_mark} {advice_for(reason)}\n") }
  (mine, theirs) = (twice.mine.map(render) else deleted, twice.theirs.map(render) else deleted)
  "{advice}{mine_marker}\n{mine}{divider}\n{theirs}{theirs_marker}\n"
}

fn advice_for(reason: Reason) -> Text {
  match reason {
    :both_changed_field(name, was) => both_changed("\"{name}\"", was)
    :both_changed_loan(first_line, was) => {
      subject = loans.read(first_line).map(loan => "the loan to {loan.name}")
      both_changed(subject else "the uncounted lines", loans.joined(was))
    }
    :both_added_piece => "You and someone else each added a piece with this id."
    :you_deleted_piece => "You deleted this piece, and someone else changed it."
    :they_deleted_piece => "You changed this piece, and someone else deleted it."
    :unsure_piece => """
      Someone else changed this piece. One of yours has its title, and another has its other fields.
      {advice_mark} Keep their version, bring it up to date from the right one of yours, and delete that one.
      """
    :lookalike_piece =>
      "This has the title, or the other fields, of a piece that someone else changed or deleted."
    :may_be_same_loan(taken_away) => """
      You and someone else both took away {taken_away}.
      {advice_mark} What only one of you added here may be the same loan. If it's still out, keep it once.
      """
  }
}

fn both_changed(subject: Str, original: read Text?) -> Text {
  value = original else return "You and someone else each filled in {subject}."
  "You and someone else each changed {subject}. It was: {value.replace("\n", " / ")}"
}
