// The rules for lending and returning copies.
import unicode
import ./loans { Count, Name, copies, heading, held, out, owned }
import ./records { Fields, Pieces }

// A return with no count is of all that the borrower has.
pub type Change = lend(Count) | take_back(Count?)

// `piece` is an id or a title.
pub data Request { piece: Text, name: Name, change: Change }

// `choices` lists the pieces that a title could mean.
pub data Refusal { reason: Text, choices: List<Text> = [] }

// Returns the id of the piece that's meant.
pub fn find(pieces: Pieces, wanted: Str) -> Text {
  if pieces.has(wanted) { return wanted }
  title = loans.key(wanted)
  ids = pieces.keys().filter(id => loans.key(pieces[id]["title"]) == title)
  match ids {
    [id] => id
    [] => fail Refusal { reason: "No piece has the id or title \"{wanted}\"." }
    else => fail Refusal {
      reason: "Several pieces have that title. Use the id of the one that you mean:",
      choices: ids.map(id => "{heading(pieces[id])}, id: {id}"),
    }
  }
}

pub fn changed(piece: Fields, name: Name, change: Change) -> Fields {
  had = held(piece, loans.key(name))
  count = match change {
    :lend(wanted) => {
      if owned(piece) is some(limit) and out(piece) + wanted > limit {
        fail Refusal { reason: "Can't lend {copies(wanted)}. {loans.count_line(piece)}." }
      }

      had + wanted
    }
    :take_back(returned) => {
      if had == 0 {
        fail Refusal { reason: "{name} has no copies of {heading(piece)}." }
      }

      left = had - (returned else had)
      if left < 0 {
        fail Refusal { reason: "{name} only has {copies(had)} of {heading(piece)}." }
      }

      left
    }
  }

  // Such a line wouldn't be counted. Even a return can leave this many, if several lines add up.
  if count > loans.max_count {
    fail Refusal {
      reason: "{name} would have {count}, and a loan can't be above {loans.max_count}.",
    }
  }

  with_lines(piece, with_loan(loans.lines_in(piece), name, count))
}

// Leaves the borrower one line, with the place and spelling of their first, or none at zero.
fn with_loan(lines: [Text], name: Name, count: Int) -> List<Text> {
  borrower = loans.key(name)
  var kept = lines.filter(line => loans.borrower_of(line) != borrower)
  if count == 0 { return kept }

  first = lines.find_where(line => loans.borrower_of(line) == borrower) else lines.size
  earlier = if lines.get(first) is some(line) { loans.read(line) } else { none }
  kept.insert(first, loans.write(earlier?.name else unicode.trim(name), count))
  kept
}

fn with_lines(take piece: Fields, lines: [Text]) -> Fields {
  if loans.joined(lines) is some(borrowed) {
    piece[loans.field] = borrowed
  } else {
    piece.retain((name, _) => name != loans.field)
  }

  piece
}
