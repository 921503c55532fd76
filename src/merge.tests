const ave = "title: Ave verum\ncomposer: Bird\nid: a\n"
const locus = "title: Locus iste\ncomposer: Bruckner\nid: b\n"
const both = "{locus}\n{ave}"

fn merged(mine: Str, theirs: Str) -> Text? {
  base = records.parse(both, "")
  records.render(try merge(base, records.parse(mine, ""), records.parse(theirs, ""), :mine))
}

test "a loan and a composer's name merge, though the file was sorted and the piece retitled" {
  lent = both.replace("id: a", "borrowed: Ann\nid: a")
  tidied = "title: Ave verum corpus\ncomposer: Byrd\nid: a\n\n{locus}"
  expected = "title: Ave verum corpus\ncomposer: Byrd\nborrowed: Ann\nid: a\n\n{locus}"
  expect merged(lent, tidied) == expected
  expect merged(tidied, lent) == expected
}

test "additions, deletions and a removed field merge" {
  expect merged("{both}\ntitle: C\nid: c", ave) == "{ave}\ntitle: C\nid: c\n"
  expect merged(both.replace("composer: Bird\n", ""), ave) == "title: Ave verum\nid: a\n"
  expect merged(ave, locus) == ""
}

test "the same change on both sides is no disagreement" {
  changed = each(both.replace("Bird", "Byrd"), "{ave}", "{both}\ntitle: C\nid: c\n")
  expect merged(changed, changed) == changed
}

test "real disagreements aren't merged, whoever saves first" {
  (one, other) = each(
    (both.replace("Bird", "Byrd"), both.replace("Bird", "W. Byrd")),
    (both.replace("Bird", "Byrd"), both.replace("composer: Bird\n", "")),
    (both.replace("Bird", "Byrd"), "{locus}"),
    (both.replace("id: a", "borrowed: Ann\nid: a"), "{locus}"),
    ("{both}\ntitle: C\nid: c", "{both}\ntitle: D\nid: c"),
  )
  expect merged(one, other) is none and merged(other, one) is none
}

test "moving a piece's lines about isn't an edit that stops its deletion" {
  expect merged("{locus}\ncomposer: Bird\nid: a\ntitle: Ave verum", locus) == locus
}

fn with_lines(lines: Str) -> Pieces { records.parse("title: A\nid: a\n{lines}", "") }

test "only loans merge line by line, and returning them all leaves no field" {
  name = each("borrowed", "note")
  (ann, ben) = ("{name}: Ann, 1\n", "{name}: Ben, 1\n")
  expect merge(with_lines(ann + ben), with_lines(ann), with_lines(ben), :mine)
    == if name == "borrowed" { with_lines("") } else { none }
}

test "moving loans about doesn't disagree with deleting or adding the piece, but changing one does" {
  base = with_lines("borrowed: Ann, 1\nborrowed: Ben, 1")
  moved = with_lines("borrowed: Ben, 1\nborrowed: Ann, 1")
  expect merge(base, moved, Pieces(), :mine) == Pieces()
  expect merge(base, Pieces(), moved, :mine) == Pieces()
  expect merge(Pieces(), moved, base, :mine) == moved

  changed =
    with_lines("borrowed: Ben, 1\n{each("", "borrowed: Ann, 2", "borrowed: Ann, 1\nshelf:")}")
  expect merge(base, changed, Pieces(), :mine) is none
  expect merge(base, Pieces(), changed, :mine) is none
  expect merge(Pieces(), changed, base, :mine) is none
}
