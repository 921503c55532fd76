// "A2" is a loan of two copies to A, and a word with no digit is an uncounted line.
fn typed(words: Str) -> List<Text> {
  words.words().map(word => if word.size == 2 { "{word[..1]}, {word[1..]}" } else { copy word })
}

fn merged(base: Str, mine: Str, theirs: Str) -> Text? {
  result = merge(typed(base), typed(mine), typed(theirs))
  if result.disputed.is_empty() { result.lines.join(" ").replace(", ", "") } else { none }
}

test "different borrowers merge, and the same change on both sides counts once" {
  expect merged("", "A1", "B1") == "B1 A1"
  expect merged("A2 B1", "A2 B1 D4", "A2 C1") == "A2 C1 D4"
  expect merged("A2 B1", "A2", "B1") == ""
  expect merged("A2", "A2 B1 C1", "A2 B1 D1") == "A2 B1 D1 C1"
  expect merged("x A2", "y A2", "x A3") == "y A3"
}

test "one borrower's lines are one value, and so are the uncounted lines" {
  (base, one, other) = each(
    ("A2", "A3", ""),
    ("A2", "A3", "a4"),
    ("A2", "A2 a1", ""),
    ("A1 A1", "A1", "A1 A1 A1"),
    ("A1 A2", "A1", "A2"),
    ("", "A1", "a2"),
    ("", "x", "y"),
    ("x y", "y x", "x z"),
  )
  expect merged(base, one, other) is none and merged(base, other, one) is none
}

test "the order of loans is never a question, and one side's new order is kept" {
  expect merged("A1 B1 C1", "B1 A1 C1", "C1 B1 A1") == "B1 A1 C1"
  (base, one, other, expected) = each(
    ("B1 A1", "A1 B1", "B2 A1 C1", "A1 B2 C1"),
    ("A2 a1", "a1 A2", "A1", "A1"),
    ("A2 a1", "a1 A2", "A2 a1 B1", "a1 A2 B1"),
    ("x A1 B1 a2", "x A1 B2 a2", "x A1 B1 a2 C1", "x A1 B2 a2 C1"),
    ("x A1 y x", "x A2 y x", "x A1 y x B1", "x A2 y x B1"),
    ("C1 B1 A1 C2", "A1 B1 C1 C2", "B1 A1 C2", "A1 B1 C2"),
  )
  expect merged(base, one, other) == expected and merged(base, other, one) == expected
}

test "a new order doesn't shuffle the uncounted lines" {
  expect merged("x A1", "A1 x", "x A1 y") == "A1 x y"
  expect merged("A1 x", "x A1", "A1 y x") == "y A1 x"
}

test "repeated and moved lines stay put when the draft is merged again" {
  (base, mine, theirs) = each(
    ("x A1 y x", "x A1 y x", "x A1 y x"),
    ("C3 a2", "a2 C3", "A1 A1 C3 A1 a2"),
    ("A1 A1 x D4", "A1 A1 A1 D4 A1 x", "x A1 A1 x D4"),
    ("x y A1 x C3", "y x C3", "C3 x C3 y A1 x C3"),
  )
  once = merged(base, mine, theirs) else panic("it's disputed")
  expect merged(base, mine, once) == once
}

table Line     | text: Str       | owner: Str {
  ann          | "Ann, 1"        | "ann"
  more_for_ann | "ANN, 2 copies" | "ann"
  ben          | "Ben, 1"        | "ben"
  more_for_ben | "Ben, 2"        | "ben"
  cy           | "Cy, 3"         | "cy"
  di           | "Di, 4"         | "di"
  altos        | "the altos"     | ""
  basses       | "the basses"    | ""
}

type Edit = add(Line, u8) | remove(u8) | move_to_end(u8)

fn after_edits(base: [Line], edits: [Edit]) -> List<Line> {
  var lines = copy base
  for step in edits {
    match step {
      :add(line, at) => lines.insert(at % (lines.size + 1), line)
      :remove(at) => if not lines.is_empty() { lines.remove(at % lines.size) }
      :move_to_end(at) => if not lines.is_empty() { lines.push(lines.remove(at % lines.size)) }
    }
  }

  lines
}

fn texts(lines: [Line]) -> List<Text> { lines.map(line => copy line.text) }

// The value of the field that an owner's lines stand for.
fn field_of(lines: [Text], owner: Str) -> List<Text> {
  found = lines.filter(text => Line.all.any(line => line.text == text and line.owner == owner))
  if owner == "" { found } else { found.sorted() }
}

test "loans merge as fields would, and saving the same draft again changes nothing" (
  drawn: List<Line>,
  my_edits: List<Edit>,
  their_edits: List<Edit>,
) {
  base = texts(drawn)
  (mine, theirs) = (texts(after_edits(drawn, my_edits)), texts(after_edits(drawn, their_edits)))
  result = merge(base, mine, theirs)
  for line in Line.all {
    owner = line.owner
    (was, my, their) = (field_of(base, owner), field_of(mine, owner), field_of(theirs, owner))
    is_disputed = my != was and their != was and my != their
    expect result.disputed.has(owner) == is_disputed
    expect is_disputed or field_of(result.lines, owner) == if my == was { their } else { my }
  }

  // That's how an interrupted save is found to have got through.
  if result.disputed.is_empty() { expect merge(base, mine, result.lines) == result }
}
