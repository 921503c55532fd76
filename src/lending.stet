// The rules for lending and returning copies.
import unicode
import ./loans { Count, Name, copies, heading, held, listed, out, own, owned, sum_of }
import ./records { Fields, Pieces }

// A return with no count is of all that the borrower has.
pub type Change = lend(Count) | take_back(Count?)

// `piece` is an id or a title.
pub data Request { piece: Text, name: Name, change: Change }

// The piece that the librarian chose, of several that fit a request. `heirs` has the ids of any
// pieces that were in line for its id. Once one of those is missing, `id` may mean another piece.
pub data Pick { id: Text, heirs: List<Text> }

// `choices` lists the pieces that a title could mean.
pub data Refusal { reason: Text, choices: List<Text> = [] }

// The ids of the pieces that a request could mean, in the file's order.
pub fn fitting(pieces: Pieces, request: Request) -> List<Text> {
  claim every id: Text { result.has(id) == fits(pieces, request, id) }
  claim result.all_distinct(id => id)

  if pieces.has(request.piece) { return [request.piece] }
  ids = titled(pieces, request.piece)
  if request.change is :lend(_) { return ids }
  borrower = loans.key(request.name)
  ids.filter(id => held(pieces[id], borrower) > 0)
}

fn titled(pieces: Pieces, title: Str) -> List<Text> {
  claim result.all_distinct(id => id)

  wanted = loans.key(title)
  pieces.keys().filter(id => loans.key(pieces[id]["title"]) == wanted)
}

// Returns the id of the piece that's meant.
pub fn find(pieces: Pieces, request: Request, pick: Pick?) -> Text {
  // It's the one that was picked, or else the only one that fits.
  claim if succeeds and pick is some(picked) { result == picked.id }
  claim if pick is none {
    every id: Text {
      (succeeds and result == id) == is_only_fit(pieces, request, id)
    }
  }

  claim if pick is some(picked) {
    succeeds == (pieces.has(picked.id) and every heir in picked.heirs { pieces.has(heir) })
  }

  if pick is some(picked) {
    if pieces.has(picked.id) and picked.heirs.all(heir => pieces.has(heir)) { return picked.id }
    fail Refusal { reason: "The file has changed, and the piece that you picked can't be found." }
  }

  ids = fitting(pieces, request)
  match ids {
    [id] => id
    [] => fail Refusal { reason: why_none_fits(pieces, request) }
    else => fail Refusal {
      reason: "Several pieces have that title. Use the id of the one that you mean:",
      choices: ids.map(id => "{heading(pieces[id])}, id: {id}"),
    }
  }
}

fn why_none_fits(pieces: Pieces, request: Request) -> Text {
  match titled(pieces, request.piece) {
    [] => "No piece has the id or title \"{request.piece}\"."
    [id] => "{request.name} has no copies of {heading(pieces[id])}."
    else => "{request.name} has no copies of any piece with that title."
  }
}

pub fn changed(piece: Fields, name: Name, change: Change) -> Fields {
  claim if succeeds { is_counted_once(piece, result, loans.key(name), change) }
  claim succeeds == is_allowed(piece, loans.key(name), change)

  // Lending never leaves more copies out than the choir owns.
  claim if succeeds and change is :lend(_) and owned(result) is some(limit) { out(result) <= limit }

  had = held(piece, loans.key(name))
  count = match change {
    :lend(wanted) => {
      if owned(piece) is some(limit) and out(piece) + wanted > limit {
        fail Refusal { reason: "Can't lend {copies(wanted)}. {loans.count_line(piece)}." }
      }

      had + wanted
    }
    :take_back(returned) => {
      if had == 0 {
        fail Refusal { reason: "{name} has no copies of {heading(piece)}." }
      }

      left = had - (returned else had)
      if left < 0 {
        fail Refusal { reason: "{name} only has {copies(had)} of {heading(piece)}." }
      }

      left
    }
  }

  // Such a line wouldn't be counted. Even a return can leave this many, if several lines add up.
  if count > loans.max_count {
    fail Refusal {
      reason: "{name} would have {count}, and a loan can't be above {loans.max_count}.",
    }
  }

  with_lines(piece, with_loan(loans.lines_of_piece(piece), name, count))
}

// Leaves the borrower one line, with the place and spelling of their first, or none at zero.
fn with_loan(lines: [Text], name: Name, count: Int) -> List<Text> {
  spec who = loans.key(name)
  claim sum_of(own(result, who)) == count
  claim sum_of(result) == sum_of(lines) - sum_of(own(lines, who)) + count
  claim every other: Text { other == who or own(result, other) == own(lines, other) }
  claim every line in result { lines.has(line) or not line.bytes.has('\n') }

  borrower = loans.key(name)
  others = without(lines, borrower)
  if count == 0 { return others }

  first = lines.find_where(line => loans.borrower_of(line) == borrower) else lines.size
  earlier = if lines.get(first) is some(line) { loans.read(line) } else { none }
  loan = loans.write(earlier?.name else unicode.trim(name), count)
  if loans.borrower_of(loan) != borrower or loans.count_in(loan) != count or loan.bytes.has('\n') {
    panic("a loan reads as it was written")
  }

  (above, below) = (others[..first], others[first..])
  prove others == above + below
  prove every other: Text { own(others, other) == own(above, other) + own(below, other) }
  above + [loan] + below
}

fn without(lines: [Text], borrower: Str) -> List<Text> {
  claim leaves_out(lines, borrower, result)

  var kept = List<Text>()
  for at, line in lines {
    invariant leaves_out(lines[..at], borrower, kept)

    if loans.borrower_of(line) != borrower { kept.push(line) }
  }

  kept
}

fn with_lines(take piece: Fields, lines: [Text]) -> Fields {
  claim if every line in lines { not line.bytes.has('\n') } { lent(result) == lines }
  claim every name: Text {
    name == "borrowed" or result.get(name) == (old piece).get(name)
  }

  if loans.joined(lines) is some(borrowed) {
    piece[loans.field] = borrowed
  } else {
    piece.retain((name, _) => name != loans.field)
  }

  piece
}

pub spec fn fits(pieces: Pieces, request: Request, id: Text) -> Bool {
  if pieces.has(request.piece) { return id == request.piece }
  pieces.get(id) is some(piece)
    and piece.get("title") is some(title)
    and loans.key(title) == loans.key(request.piece)
    and (request.change is :lend(_) or sum_of(own(lent(piece), loans.key(request.name))) > 0)
}

spec fn is_only_fit(pieces: Pieces, request: Request, id: Text) -> Bool {
  fits(pieces, request, id)
    and every other: Text { other == id or not fits(pieces, request, other) }
}

spec fn lent(piece: Fields) -> [[u8]] { listed(piece.get("borrowed")) }

// How many more copies a borrower has afterward, if they `had` this many.
spec fn gain(change: Change, had: Int) -> Int {
  match change {
    :lend(count) => count
    :take_back(some(count)) => -count
    :take_back(none) => -had
  }
}

spec fn is_allowed(piece: Fields, borrower: Text, change: Change) -> Bool {
  had = sum_of(own(lent(piece), borrower))
  0 <= had + gain(change, had) <= 9999 and match change {
    :lend(count) => if owned(piece) is some(limit) {
      count <= limit - sum_of(lent(piece))
    } else {
      true
    }
    :take_back(_) => had != 0
  }
}

// The borrower's loan and the number out each change by just that much, and nothing else changes.
pub spec fn is_counted_once(was: Fields, now: Fields, borrower: Text, change: Change) -> Bool {
  had = sum_of(own(lent(was), borrower))
  sum_of(own(lent(now), borrower)) == had + gain(change, had)
    and sum_of(lent(now)) == sum_of(lent(was)) + gain(change, had)
    and (every other: Text {
      other == borrower or own(lent(now), other) == own(lent(was), other)
    })
    and every name: Text { name == "borrowed" or now.get(name) == was.get(name) }
}

spec fn leaves_out(lines: [[u8]], borrower: Text, kept: [[u8]]) -> Bool {
  own(kept, borrower).size == 0
    and sum_of(kept) == sum_of(lines) - sum_of(own(lines, borrower))
    and (every other: Text { other == borrower or own(kept, other) == own(lines, other) })
    and every line in kept { lines.has(line) }
}
