import ./merge
import ./records { Fields }

fn marked(base: Str, mine: Str, theirs: Str) -> Marked {
  mark(records.parse(base, ""), records.parse(mine, ""), records.parse(theirs, ""), :mine)
}

test "only the disputed field is shown twice, and the rest is merged" {
  result = marked(
    "title: Ave\ncomposer: Bird\nid: a",
    "title: Ave\ncomposer: Byrd\nshelf: 4\nid: a",
    "title: Ave verum\ncomposer: W. Byrd\nid: a",
  )
  expect result.titles == ["Ave"]
  expect result.text == """
    title: Ave verum
    #| You and someone else each changed "composer". It was: Bird
    <<<<<<< yours
    composer: Byrd
    =======
    composer: W. Byrd
    >>>>>>> theirs
    shelf: 4
    id: a

    """
}

test "a piece that was edited and deleted is shown whole" {
  (original, edited) = ("title: Ave\nid: a", "title: Ave\nshelf: 4\nid: a")
  expect marked(original, edited, "").text == """
    #| You changed this piece, and someone else deleted it.
    <<<<<<< yours
    title: Ave
    shelf: 4
    id: a
    =======
    #| (deleted)
    >>>>>>> theirs

    """
  expect marked(original, "", edited).text.starts_with("#| You deleted this piece")
  expect marked("", original, edited).text.starts_with("#| You and someone else each added")
}

// Deletes the marker lines and the other side's versions, as a librarian would.
pub fn settled(text: Str, side: Side) -> Text {
  var kept = "", inside: Side? = none
  for line in text.lines() {
    if line == mine_marker {
      inside = :mine
    } else if line == divider {
      inside = :theirs
    } else if line == theirs_marker {
      inside = none
    } else if inside is none or inside == side {
      kept.add("{line}\n")
    }
  }

  kept
}

// There are few ids and values, so that the librarians often touch the same thing.
table Word | text: Str {
  a        | "a"
  b        | "b"
  c        | "c"
}

data Drawn { id: Word, title: Word, loans: List<Word> }

fn pieces_of(drawn: [Drawn]) -> Pieces {
  Map.of(drawn, piece => {
    var fields = Fields()
    fields["title"] = piece.title.text
    if not piece.loans.is_empty() {
      fields["borrowed"] = piece.loans.map(loan => loan.text).join("\n")
    }

    ("{piece.id.text}", fields)
  })
}

fn times(pieces: Pieces, id: Str, word: Word) -> Int {
  (pieces.get(id)?.get("borrowed") else "").count(word.text)
}

// Whether just one side added a line to this piece that may be one that both took away.
fn is_in_doubt(base: Pieces, one: Pieces, other: Pieces, id: Str) -> Bool {
  Word.all.any(added => {
    (first, second) = (times(one, id, added), times(other, id, added))
    first != second and max(first, second) > times(base, id, added) and base.keys().any(from => {
      Word.all.any(gone => {
        (from == id or gone == added)
          and max(times(one, from, gone), times(other, from, gone)) < times(base, from, gone)
      })
    })
  })
}

// What the repertoire should be if `winner` gets their way in every disagreement.
fn model(base: Pieces, winner: Pieces, loser: Pieces) -> Pieces {
  var expected = copy loser
  for id in base.keys() + winner.keys() {
    if winner.get(id) == base.get(id) { continue }
    if not winner.has(id) {
      expected.swap_remove(id)
    } else if not base.has(id) or not loser.has(id) {
      expected[id] = winner[id]
    } else {
      for name in ["title", "borrowed"] {
        if winner[id].get(name) == base[id].get(name) { continue }
        if winner[id].has(name) {
          expected[id][name] = winner[id][name]
        } else {
          expected[id].swap_remove(name)
        }
      }
    }
  }

  for id in expected.keys().filter(id => is_in_doubt(base, winner, loser, id)) {
    if winner.get(id)?.get("borrowed") is some(lines) {
      expected[id]["borrowed"] = lines
    } else {
      expected[id].swap_remove("borrowed")
    }
  }

  expected
}

test "either version can be chosen, and neither choice loses an undisputed change" (
  drawn: (List<Drawn>, List<Drawn>, List<Drawn>),
) {
  (base, mine, theirs) = (pieces_of(drawn.0), pieces_of(drawn.1), pieces_of(drawn.2))
  result = mark(base, mine, theirs, :mine)
  expect records.parse(settled(result.text, :mine), "") == model(base, mine, theirs)
  expect records.parse(settled(result.text, :theirs), "") == model(base, theirs, mine)

  has_doubts = Word.all.any(id => is_in_doubt(base, mine, theirs, id.text))
  if not has_doubts and merge.merge(base, mine, theirs, :mine) is some(merged) {
    expect result == Marked { text: records.render(merged), titles: [] }
  } else {
    expect not result.titles.is_empty()
    expect records.parse(result.text, "") fails records.Unreadable { mistake: :unsettled, .. }
  }
}

test "the draft has the preferred order, with a disputed piece in its place" {
  (a, b, c) = ("title: A\nid: a\n\n", "title: B\nid: b\n\n", "title: C\nid: c\n\n")
  (base, mine, theirs) = (
    records.parse("{a}{b}{c}", ""),
    records.parse("{b}{a.replace("A", "Ave")}{c}", ""),
    records.parse("{c}{a.replace("A", "Agnus")}{b}", ""),
  )
  preferred = each(Side.all)
  text = settled(mark(base, mine, theirs, preferred).text, each(Side.all))
  expect records.parse(text, "").keys()
    == if preferred is :mine { mine.keys() } else { theirs.keys() }
}

fn lent(lines: [Text]) -> Text {
  "title: Ave\n{lines.map(line => "borrowed: {line}\n").join("")}id: a\n"
}

test "each disputed borrower is shown twice, and so are the uncounted lines" {
  result = marked(
    lent(["Ann, 1", "Ben, 1", "ann, 2"]),
    lent(["Ann, 1", "Ben, 1", "ann, 3", "altos"]),
    lent(["Ann, 2", "Ben, 4", "basses"]),
  )
  expect result.text == """
    title: Ave
    #| You and someone else each changed the loan to Ann. It was: Ann, 1 / ann, 2
    <<<<<<< yours
    borrowed: Ann, 1
    borrowed: ann, 3
    =======
    borrowed: Ann, 2
    >>>>>>> theirs
    borrowed: Ben, 4
    #| You and someone else each filled in the uncounted lines.
    <<<<<<< yours
    borrowed: altos
    =======
    borrowed: basses
    >>>>>>> theirs
    id: a

    """
}

// Each borrower's count, where zero is no loan.
type Few = Int where 0 <= it <= 2
type Counts = [Few; 3]

fn loan_lines(counts: [Few]) -> List<Text> {
  var lines = List<Text>()
  for at, count in counts {
    if count > 0 { lines.push("Singer {at}, {count}") }
  }

  lines
}

test "whichever side is kept, no undisputed loan is lost, doubled or brought back" (
  base: Counts,
  mine: Counts,
  theirs: Counts,
  side: Side,
) {
  result = marked(lent(loan_lines(base)), lent(loan_lines(mine)), lent(loan_lines(theirs)))
  (winner, loser) = if side is :mine { (mine, theirs) } else { (theirs, mine) }
  both_took_one = [0, 1, 2].any(at => base[at] > 0 and mine[at] == 0 and theirs[at] == 0)
  expected = List.filled_by(3, at => {
    is_in_doubt = both_took_one and loser[at] > base[at]
    if winner[at] == base[at] and not is_in_doubt { loser[at] } else { winner[at] }
  })

  expect loans.lines_of_piece(records.parse(settled(result.text, side), "")["a"]).sorted()
    == loan_lines(expected)
}

test "each loan that may be one that both took away is shown twice, and the advice names them all" {
  (zadok, mass) = ("\ntitle: Zadok\nid: d\n", "\ntitle: Mass\nborrowed: Cy, 1\nid: m\n")
  result = marked(
    lent(["Ann, 1", "ann, 1", "Ben, 1", "altos", "Cy, 1"]) + zadok,
    lent(["Ben, 3", "Cy, 1"]) + zadok + mass,
    lent(["Ben, 1"]) + zadok.replace("id", "borrowed: altos\nborrowed: Di, 1\nid"),
  )
  rest = """
    from Ave, and the others listed at the top.
    #| What only one of you added here may be the same loan. If it's still out, keep it once.
    """
  expect result.titles == ["Ave", "Zadok"]
  expect result.text == """
    #| You and someone else both took away:
    #|   "Ann, 2 copies" from Ave
    #|   "altos" from Ave

    title: Ave
    #| You and someone else both took away "Ann, 2 copies" {rest}
    <<<<<<< yours
    borrowed: Ben, 3
    =======
    borrowed: Ben, 1
    >>>>>>> theirs
    id: a

    title: Zadok
    #| You and someone else both took away "altos" {rest}
    <<<<<<< yours
    =======
    borrowed: altos
    >>>>>>> theirs
    borrowed: Di, 1
    id: d
    {mass}
    """
}

test "the advice names what was taken away, whatever else is disputed about the loan or its piece" {
  (mine, theirs) = each(
    (lent(["Anne, 2"]), lent(["Anne, 1"])),
    (lent(["Anne, 2"]), lent([]).replace("Ave", "Mass")),
    (lent(["Anne, 2"]), ""),
    ("title: Mass\nborrowed: Ann, 2\nid: m", ""),
  )
  text = marked(lent(["Ann, 2"]), mine, theirs).text
  expect text.count("both took away \"Ann, 2 copies\" from Ave.\n") == 1
  expect text.count(mine_marker) == 1
}

test "the advice follows the order of the lines, whether or not they're counted" {
  result = marked(
    lent(["altos", "Ann, 1", "basses", "tenors"]),
    lent(["tenors", "Cy, 1", "trebles"]),
    "title: Mass\nborrowed: basses\nborrowed: Ann, 1\nborrowed: altos\nid: m",
  )
  named = result.text.lines().filter_map(line => line.split('"').get(1))
  expect named[..3] == ["altos", "Ann, 1 copy", "basses"]  // These are listed at the top.
  expect named[3..] == ["altos", "altos", "basses", "Ann, 1 copy"]
}
