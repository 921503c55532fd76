fn letters(word: Str) -> List<Text> { word.char_list().map(letter => "{letter}") }

fn merged(base: Str, mine: Str, theirs: Str, preferred: Side = :mine) -> Text {
  merge(letters(base), letters(mine), letters(theirs), preferred).join("")
}

fn clash(base: Str, mine: Str, theirs: Str) -> Clash? {
  find_clash(letters(base), letters(mine), letters(theirs))
}

test "one side's sort is kept, whichever side is preferred" {
  preferred = each(Side.all)
  expect merged("cab", "abc", "cab", preferred) == "abc"
  expect merged("cab", "cab", "abc", preferred) == "abc"
  expect clash("cab", "abc", "cab") is none and clash("cab", "cab", "abc") is none
}

test "a new key stays behind its neighbor, or at either end" {
  expect merged("abc", "axbc", "abyc") == "axbyc"
  expect merged("abc", "xabc", "cba") == "xcba"
  expect merged("abc", "abxyc", "cba") == "cbxya"
  expect merged("abc", "abcx", "cbay") == "cbayx"
  expect merged("", "x", "y") == "yx"
}

test "a new key isn't taken for the last one because the others behind it were removed" {
  expect merged("abcd", "abcxd", "cba").replace("d", "") == "cxba"
}

test "only two different new orders clash" {
  expect clash("abcd", "acbd", "adbc") == Clash { mine: "c", theirs: "d" }
  expect merged("abcd", "acbd", "adbc", :mine) == "acbd"
  expect merged("abcd", "acbd", "adbc", :theirs) == "adbc"
  expect clash("cab", "abxc", "abc") is none
  expect clash("abc", "xac", "bcy") is none
}

test "moving a key that the other side removed doesn't clash with that side's sort" {
  expect clash("acb", "cba", "bc") is none
  expect merged("acb", "cba", "bc").replace("a", "") == "bc"
}

type Letter = a | b | c | d | e

fn distinct(drawn: [Letter]) -> List<Text> { Set.of(drawn.map(each => "{each.name}")).keys() }

test "each key comes once, and without a clash every new order is kept" (
  drawn: (List<Letter>, List<Letter>, List<Letter>),
  preferred: Side,
) {
  (base, mine, theirs) = (distinct(drawn.0), distinct(drawn.1), distinct(drawn.2))
  keys = merge(base, mine, theirs, preferred)
  expect keys.sorted() == Set.of(mine + theirs).keys().sorted()
  if find_clash(base, mine, theirs) is not none { return }

  // These are the keys that nobody added or removed.
  kept = base.filter(key => mine.has(key) and theirs.has(key))
  for side in [mine, theirs] {
    order = side.filter(key => kept.has(key))
    if order != kept { expect keys.filter(key => kept.has(key)) == order }
  }
}

test "whatever the other side did, a new key is behind its neighbor or at the end" (
  drawn: (List<Letter>, List<Letter>, List<Letter>),
  preferred: Side,
) {
  (base, mine, theirs) = (distinct(drawn.0), distinct(drawn.1), distinct(drawn.2))
  keys = merge(base, mine, theirs, preferred)
  for (side, other) in [(mine, theirs), (theirs, mine)] {
    own = keys.filter(key => side.has(key))
    for at, key in side {
      if base.has(key) or other.has(key) { continue }
      place = own.find(key) else panic("no key is lost")
      if side[at..].any(later => base.has(later) or other.has(later)) {
        expect own[..place].last() == side[..at].last()
      } else {
        expect own[place..] == side[at..]
      }
    }
  }
}

test "orders only clash if both sides moved keys that remain, and then disagree" (
  drawn: (List<Letter>, List<Letter>, List<Letter>),
) {
  (base, mine, theirs) = (distinct(drawn.0), distinct(drawn.1), distinct(drawn.2))
  if find_clash(base, mine, theirs) is none { return }
  kept = base.filter(key => mine.has(key) and theirs.has(key))
  expect mine.filter(key => kept.has(key)) != kept and theirs.filter(key => kept.has(key)) != kept
  expect mine.filter(key => theirs.has(key)) != theirs.filter(key => mine.has(key))
}
