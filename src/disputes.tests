fn marked(base: Str, mine: Str, theirs: Str) -> Marked {
  mark(records.parse(base, ""), records.parse(mine, ""), records.parse(theirs, ""), :mine)
}

test "only the disputed field is shown twice, and the rest is merged" {
  result = marked(
    "title: Ave\ncomposer: Bird\nid: a",
    "title: Ave\ncomposer: Byrd\nshelf: 4\nid: a",
    "title: Ave verum\ncomposer: W. Byrd\nid: a",
  )
  expect result.titles == ["Ave"]
  expect result.text == """
    title: Ave verum
    #| You and someone else each changed "composer". It was: Bird
    <<<<<<< yours
    composer: Byrd
    =======
    composer: W. Byrd
    >>>>>>> theirs
    shelf: 4
    id: a

    """
}

test "a piece that was edited and deleted is shown whole" {
  (original, edited) = ("title: Ave\nid: a", "title: Ave\nshelf: 4\nid: a")
  expect marked(original, edited, "").text == """
    #| You changed this piece, and someone else deleted it.
    <<<<<<< yours
    title: Ave
    shelf: 4
    id: a
    =======
    #| (deleted)
    >>>>>>> theirs

    """
  expect marked(original, "", edited).text.starts_with("#| You deleted this piece")
  expect marked("", original, edited).text.starts_with("#| You and someone else each added")
}

// Deletes the marker lines and the other side's versions, as a librarian would.
fn settle(text: Str, side: Side) -> Pieces {
  var kept = List<Str>(), inside: Side? = none
  for line in text.lines() {
    if line == mine_marker {
      inside = :mine
    } else if line == divider {
      inside = :theirs
    } else if line == theirs_marker {
      inside = none
    } else if inside is none or inside == side {
      kept.push(line)
    }
  }

  records.parse(kept.join("\n"), "")
}

// There are few ids and values, so that the librarians often touch the same thing.
table Word | text: Str {
  a        | "a"
  b        | "b"
  c        | "c"
}

data Drawn { id: Word, title: Word, loans: List<Word> }

fn pieces_of(drawn: [Drawn]) -> Pieces {
  Map.of(drawn, piece => {
    var fields = Fields()
    fields["title"] = piece.title.text
    if not piece.loans.is_empty() {
      fields["borrowed"] = piece.loans.map(loan => loan.text).join("\n")
    }

    ("{piece.id.text}", fields)
  })
}

// What the repertoire should be if `winner` gets their way in every disagreement.
fn model(base: Pieces, winner: Pieces, loser: Pieces) -> Pieces {
  var expected = copy loser
  for id in base.keys() + winner.keys() {
    if winner.get(id) == base.get(id) { continue }
    if not winner.has(id) {
      expected.swap_remove(id)
    } else if not base.has(id) or not loser.has(id) {
      expected[id] = winner[id]
    } else {
      for name in ["title", "borrowed"] {
        if winner[id].get(name) == base[id].get(name) { continue }
        if winner[id].has(name) {
          expected[id][name] = winner[id][name]
        } else {
          expected[id].swap_remove(name)
        }
      }
    }
  }

  expected
}

test "either version can be chosen, and neither choice loses an undisputed change" (
  drawn: (List<Drawn>, List<Drawn>, List<Drawn>),
) {
  (base, mine, theirs) = (pieces_of(drawn.0), pieces_of(drawn.1), pieces_of(drawn.2))
  result = mark(base, mine, theirs, :mine)
  expect settle(result.text, :mine) == model(base, mine, theirs)
  expect settle(result.text, :theirs) == model(base, theirs, mine)

  if merge.merge(base, mine, theirs, :mine) is some(merged) {
    expect result == Marked { text: records.render(merged), titles: [] }
  } else {
    expect not result.titles.is_empty()
    expect records.parse(result.text, "") fails records.Unreadable { mistake: :unsettled, .. }
  }
}

test "the draft has the preferred order, with a disputed piece in its place" {
  (a, b, c) = ("title: A\nid: a\n\n", "title: B\nid: b\n\n", "title: C\nid: c\n\n")
  (base, mine, theirs) = (
    records.parse("{a}{b}{c}", ""),
    records.parse("{b}{a.replace("A", "Ave")}{c}", ""),
    records.parse("{c}{a.replace("A", "Agnus")}{b}", ""),
  )
  preferred = each(Side.all)
  settled = settle(mark(base, mine, theirs, preferred).text, each(Side.all))
  expect settled.keys() == if preferred is :mine { mine.keys() } else { theirs.keys() }
}

fn lent(lines: [Text]) -> Text {
  "title: Ave\n{lines.map(line => "borrowed: {line}\n").join("")}id: a\n"
}

test "each disputed borrower is shown twice, and so are the uncounted lines" {
  result = marked(
    lent(["Ann, 1", "Ben, 1", "ann, 2"]),
    lent(["Ann, 1", "Ben, 1", "ann, 3", "altos"]),
    lent(["Ann, 2", "Ben, 4", "basses"]),
  )
  expect result.text == """
    title: Ave
    #| You and someone else each changed the loan to Ann. It was: Ann, 1 / ann, 2
    <<<<<<< yours
    borrowed: Ann, 1
    borrowed: ann, 3
    =======
    borrowed: Ann, 2
    >>>>>>> theirs
    borrowed: Ben, 4
    #| You and someone else each filled in the uncounted lines.
    <<<<<<< yours
    borrowed: altos
    =======
    borrowed: basses
    >>>>>>> theirs
    id: a

    """
}

// Each borrower's count, where zero is no loan.
type Few = Int where 0 <= it <= 2
type Counts = [Few; 3]

fn loan_lines(counts: [Few]) -> List<Text> {
  var lines = List<Text>()
  for at, count in counts {
    if count > 0 { lines.push("Singer {at}, {count}") }
  }

  lines
}

test "whichever side is kept, no undisputed loan is lost, doubled or brought back" (
  base: Counts,
  mine: Counts,
  theirs: Counts,
  side: Side,
) {
  result = marked(lent(loan_lines(base)), lent(loan_lines(mine)), lent(loan_lines(theirs)))
  (winner, loser) = if side is :mine { (mine, theirs) } else { (theirs, mine) }
  expected = List.filled_by(3, at => if winner[at] == base[at] { loser[at] } else { winner[at] })
  expect loans.lines_in(settle(result.text, side)["a"]).sorted() == loan_lines(expected)
}
