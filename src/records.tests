const two_pieces = """
  title: Ave verum corpus
  composer: Byrd
  borrowed: Ann, 2 copies
  borrowed: Ben, 1 copy
  id: a

  title: Cantique de Jean Racine
  composer: Fauré
  shelf:
  id: b

  """

test "a file is read as pieces and fields, and written back as it was" {
  pieces = parse(two_pieces, "")
  expect pieces.keys() == ["a", "b"]
  expect pieces["a"]["borrowed"] == "Ann, 2 copies\nBen, 1 copy"
  expect pieces["b"].keys() == ["title", "composer", "shelf"]
  expect render(pieces) == two_pieces
}

test "spacing, capitals, advice and Windows line endings don't matter" {
  typed = "\u{feff}#| Advice\r\n\r\n ID : a\r\n#| More\r\nTitle:Mass: Kyrie \r\n \r\n\r\n"
  expect render(parse(typed, "")) == "title: Mass: Kyrie\nid: a\n"
  expect parse("", "").is_empty()
}

fn mistake_in(contents: [u8]) -> (Int, Mistake)? {
  _ = parse(contents, "") catch e { return (e.line_number, e.mistake) }
  none
}

test "each mistake is refused with its line" {
  expect mistake_in(concat(["title: A\nnote: ", [u8(0xe9)]])) == (2, :not_utf8)
  expect mistake_in("title: A\n{each(mine_marker, divider, theirs_marker)}") == (2, :unsettled)
  expect mistake_in("title: A\nby Byrd") == (2, :not_a_field)
  expect mistake_in("title: A\n# ask: Ann") == (2, :not_a_field)
  expect mistake_in("title: A\n: Byrd") == (2, :not_a_field)
  expect mistake_in("title: A\n\ncomposer: Byrd") == (3, :no_title)
  expect mistake_in("title:\ncomposer: Byrd") == (1, :no_title)
  expect mistake_in("title: A\ntitle: B") == (2, :second_title)
  expect mistake_in("title: A\nid: a\nid: b") == (3, :second_id)
  expect mistake_in("title: A\nid:") == (2, :blank_id)
  expect mistake_in("title: A\nid: a\n\ntitle: B\nid: a") == (5, :repeated_id)
}

test "new pieces get ids that repeat for the same salt, wherever the pieces are" {
  ids = parse("title: A\n\ntitle: A\n\ntitle: B", "ann").keys()
  expect ids.size == 3
  expect parse("title: B\n\ntitle: A\n\ntitle: A", "ann").keys() == [ids[2], ids[0], ids[1]]
  expect not ids.has(parse("title: A", "ben").key_at(0))
}

test "a new piece never takes the id of a piece further down" {
  id = parse("title: A", "").keys()[0]
  pieces = parse("title: A\n\ntitle: Retitled\nid: {id}", "")
  expect pieces.size == 2 and pieces[id]["title"] == "Retitled"
}

const known_pieces = """
  title: Ave
  composer: Byrd
  id: a

  title: Ave
  composer: Mozart
  id: b

  title: Mass
  composer: Haydn
  id: c
  """

// Each piece is typed as "title/composer". One that isn't recognized has "-" for its id.
fn recognized(typed: Str) -> Text {
  known = parse(known_pieces, "")
  text = typed.words().map(piece => "title: {piece.replace("/", "\ncomposer: ")}\n\n").join("")
  parse(text, "", known).keys().map(id => if known.has(id) { id } else { "-" }).join("")
}

test "a new piece is recognized again by its contents, its title, or all but its title" {
  expect recognized("Mass/Haydn Ave/Mozart Ave/Byrd") == "cba"
  expect recognized("Ave/W.Mozart Ave/Byrd Missa/Haydn") == "bac"
  expect recognized("Mass/Mozart Mass/Haydn Mass/Haydn") == "bc-"
}

test "a piece that's like several, or like none, isn't guessed at" {
  expect recognized("Ave/Elgar") == "-"
  expect recognized("Mass/Bach Mass/Verdi") == "--"
  expect recognized("Missa/Bach") == "-"
  expect recognized("Missa/Haydn Mass/Bach") == "--"
  expect recognized("Mass/Byrd Ave/Haydn Ave/Mozart") == "--b"
}

test "a known id isn't given to a second piece" {
  known = parse("title: A", "")
  id = known.keys()[0]
  expect parse("title: A\n\ntitle: B\nid: {id}", "", known).size == 2
  expect new_pieces("title: A\nid: {id}", known).is_empty()

  // The piece has been retitled and filled in since its id was made.
  changed = parse("title: B\nshelf: 1\nid: {id}", "")
  expect not parse("title: A", "", changed).has(id)
}

fn expect_round_trip(pieces: Pieces) {
  again = parse(render(pieces), "other")
  expect again == pieces and render(again) == render(pieces)
}

test "whatever can be read is written so that it reads the same" (lines: List<(Text, Text)>) {
  typed = "title: A\n" + lines.map(((name, value)) => "x{name}:{value}\n").join("")
  pieces = parse(typed, "") catch _ { return }
  expect_round_trip(pieces)
}

test "a damaged file is refused, or reads the same once it's written" (at: u8, byte: u8?) {
  var contents = copy two_pieces.bytes
  index = Int(at) % contents.size
  if byte is some(other) { contents[index] = other } else { contents.truncate(index) }
  pieces = parse(contents, "") catch _ { return }
  expect_round_trip(pieces)
}

// Links and times, and letters that are more than put in lower case when text is compared.
table Scrap | typed: Str | saved: Str {
  word      | "Sung"     | "sung"
  sharp_s   | "Maße"     | "maße"
  ligature  | "ﬁn"       | "ﬁn"
  micro     | "µ"        | "µ"
  greek     | "Ήχος"     | "ήχος"
  accent    | "E\u{301}" | "é"
  digit     | "1"        | "1"
  wide      | "１"       | "１"
  slash     | "/"        | "/"
  slashes   | "//"       | "//"
}

test "a line is refused if a space after its colon would split a link or a time, or else is kept" (
  name: List<Scrap>,
  value: List<Scrap>,
  is_spaced: Bool,
) {
  typed_name = name.map(scrap => scrap.typed).join("")
  typed_value = value.map(scrap => scrap.typed).join("")
  text = "title: A\nx{typed_name}:{if is_spaced { " " } else { "" }}{typed_value}"
  is_time = name.last() is some(:digit | :wide) and value.first() is some(:digit | :wide)
  if not is_spaced and (is_time or typed_value.starts_with("//")) {
    expect mistake_in(text) == (2, :not_a_field)
  } else {
    saved_name = "x" + name.map(scrap => scrap.saved).join("")
    expect parse(text, "").values()[0].get(saved_name) == typed_value
  }
}
