// The repertoire's text format. A piece is a paragraph of `field: value` lines:
//
//     title: Ave verum corpus
//     composer: William Byrd
//     borrowed: Ann, 2 copies
//     borrowed: Ben, 1 copy
//     id: 5be01c77d2
//
// A piece is known by its id, so it stays the same piece when it's moved or retitled.
import codec
import sha256
import unicode
import ./likeness

// A piece's values by field name. A field that's on several lines has them joined by line feeds.
pub type Fields = Map<Text, Text>

// The pieces by id, in the file's order.
pub type Pieces = Map<Text, Fields>

pub spec fn have_titles(pieces: Pieces) -> Bool {
  every id: Text {
    if pieces.get(id) is some(fields) { fields.get("title") is some(title) and title != "" }
  }
}

// The program's own advice to the librarian begins with this, and is skipped when it's read.
pub const advice_mark = "#|"

// These lines surround the two versions of something that the librarians disagree about.
pub const mine_marker = "<<<<<<< yours"
pub const divider = "======="
pub const theirs_marker = ">>>>>>> theirs"

pub table Mistake | message: Str {
  unsettled       | "keep the version that you want, and remove the <<<, === and >>> lines"
  not_utf8        | "this isn't UTF-8 text"
  not_a_field     | "expected `field: value`. For a remark, write `note: ...`"
  no_title        | "this piece has no title. A blank line starts a new piece"
  second_title    | "this piece already has a title. Put a blank line between pieces"
  second_id       | "this piece already has an id"
  blank_id        | "this id is blank. Remove the line, and the piece will be given one"
  repeated_id     | "another piece has this id. Remove the id line from the copy"
}

pub data Unreadable { line_number: Int, mistake: Mistake }

pub fn Unreadable.in_file(self, name: Str) -> Text {
  "Line {@line_number} of {name}: {@mistake.message}."
}

type Paragraph {
  first_line: Int,
  fields: Fields = Map(),
  id: Text? = none,
  refused: List<Refused> = [],
}

type Refused { line: Text, why: Unreadable }

// What can be made out of a paragraph that can't be read. Pieces that have run together have
// several titles and ids. `garbled` has the lines that aren't fields at all.
pub data Fragment { titles: List<Text>, ids: List<Text>, garbled: List<Text>, is_disputed: Bool }

// A piece with no id gets one that's made from `salt` and its contents. So reading the same text
// again gives the same ids, and a save that's repeated after a crash doesn't add a piece twice.
// But if it's recognized in `known`, the new pieces of an earlier version, it keeps its id.
pub fn parse(contents: [u8], salt: Str, known: Pieces = Pieces()) -> Pieces {
  claim if succeeds { have_titles(result) }

  identify(split_paragraphs(contents), salt, known)
}

// Reads the pieces that can be read. They're only for showing, since saving would delete the rest.
pub fn salvage(contents: [u8], salt: Str, known: Pieces) -> (Pieces, List<Fragment>) {
  var whole = List<Paragraph>(), fragments = List<Fragment>()
  for paragraph in scan(contents) {
    if paragraph.refused.is_empty() and paragraph.has_title() {
      whole.push(paragraph)
    } else {
      fragments.push(paragraph.fragment())
    }
  }

  (identify(whole, salt, known), fragments)
}

fn Paragraph.has_title(self) -> Bool { not (@fields.get("title") else "").is_empty() }

fn Paragraph.fragment(self) -> Fragment {
  var titles = List<Text>(), ids = List<Text>(), garbled = List<Text>(), is_disputed = false
  if @has_title() { titles.push(@fields["title"]) }
  if @id is some(id) { ids.push(id) }
  for refused in @refused {
    value = unicode.trim(refused.line.cut(':').1 else "")
    match refused.why.mistake {
      :unsettled => is_disputed = true
      :second_title => titles.push(value)
      :second_id | :repeated_id => ids.push(value)
      else => garbled.push(refused.line)
    }
  }

  Fragment { titles, ids, garbled, is_disputed }
}

fn identify(take paragraphs: List<Paragraph>, salt: Str, known: Pieces) -> Pieces {
  claim if succeeds { have_titles(result) }

  recognized = recognize(paragraphs, known)
  var ids = IdMaker { salt, taken: written_ids(paragraphs).union(Set.of(known.keys())) }
  var pieces = Pieces()
  for at, paragraph in take paragraphs {
    if not paragraph.has_title() {
      fail Unreadable { line_number: paragraph.first_line, mistake: :no_title }
    }

    id = paragraph.id else recognized.get(at) else ids.make(paragraph.fields)
    pieces[id] = paragraph.fields
  }

  pieces
}

// Of the pieces that were read from `contents`, those that have no id line there.
pub fn new_pieces(contents: [u8], pieces: Pieces) -> Pieces {
  paragraphs = split_paragraphs(contents) catch _ { panic("the pieces were read from this text") }
  without(pieces, written_ids(paragraphs))
}

pub fn without(pieces: Pieces, ids: Set<Text>) -> Pieces {
  Map.of(pieces.keys().filter(id => not ids.has(id)), id => (copy id, copy pieces[id]))
}

// Of the pieces that were read from `contents`, those that would get another id if the piece with
// this `id` were gone. They have no id line, and the first of them would be given that very id.
pub fn heirs(contents: [u8], salt: Str, pieces: Pieces, id: Str) -> List<Text> {
  typed = new_pieces(contents, pieces)
  written = pieces.keys().filter(other => other != id and not typed.has(other))
  var ids = IdMaker { salt, taken: Set.of(written) }, shifted = List<Text>()
  for other, fields in typed {
    if other != id and ids.make(fields) != other { shifted.push(other) }
  }

  shifted
}

pub fn has_all_ids(contents: [u8]) -> Bool {
  split_paragraphs(contents).all(paragraph => paragraph.id is not none)
}

fn written_ids(paragraphs: [Paragraph]) -> Set<Text> {
  Set.of(paragraphs.filter_map(paragraph => paragraph.id))
}

// A piece whose id has since been written in the text is already accounted for.
fn recognize(paragraphs: [Paragraph], known: Pieces) -> Map<Int, Text> {
  if known.is_empty() { return Map() }
  var typed = Map<Int, Fields>()
  for at, paragraph in paragraphs {
    if paragraph.id is none { typed[at] = paragraph.fields }
  }

  likeness.recognize(typed, without(known, written_ids(paragraphs)))
}

// Fails at the first line that can't be read.
fn split_paragraphs(contents: [u8]) -> List<Paragraph> {
  paragraphs = scan(contents)
  for paragraph in paragraphs {
    if paragraph.refused.first() is some(first) { fail first.why }
  }

  paragraphs
}

fn scan(contents: [u8]) -> List<Paragraph> {
  var paragraphs = List<Paragraph>(), ids = Set<Text>(), is_between_pieces = true, line_number = 0
  for bytes in (contents.strip_prefix("\u{feff}") else contents).split('\n') {
    line_number += 1
    text = bytes.utf8()
    line = unicode.trim(text else "\u{fffd}")
    if line.starts_with(advice_mark) { continue }
    if line.is_empty() {
      is_between_pieces = true
      continue
    }

    if is_between_pieces { paragraphs.push(Paragraph { first_line: line_number }) }
    is_between_pieces = false
    edit paragraph = paragraphs[paragraphs.size - 1]
    {
      if text is none { fail Mistake.not_utf8 }
      paragraph.add(line, edit ids)
    } catch mistake {
      why = Unreadable { line_number, mistake }
      paragraph.refused.push(Refused { line: unicode.trim(bytes.utf8_lossy()), why })
    }
  }

  paragraphs
}

// `ids` has the ids that the file has used so far.
fn Paragraph.add(edit self, line: Str, edit ids: Set<Text>) {
  if line == mine_marker or line == divider or line == theirs_marker { fail Mistake.unsettled }
  (label, some(rest)) = line.cut(':') else fail Mistake.not_a_field
  name = unicode.nfc(unicode.lower(unicode.trim(label)))
  value = unicode.trim(rest)
  if not is_field_name(name) or is_link_or_time(label, rest) { fail Mistake.not_a_field }

  if name == "id" {
    if @id is not none { fail Mistake.second_id }
    if value.is_empty() { fail Mistake.blank_id }
    if not ids.add(value) { fail Mistake.repeated_id }
    @id = value
  } else if edit @fields.get(name) is some(earlier) {
    if name == "title" { fail Mistake.second_title }
    earlier.add("\n{value}")
  } else {
    @fields[name] = value
  }
}

fn is_field_name(name: Str) -> Bool {
  name.decode_char(0) is some((first, _)) and (unicode.is_letter(first) or first.is_digit())
}

// Whether the colon between these is part of something like https://cpdl.org or 10:30.
fn is_link_or_time(before: Str, after: Str) -> Bool {
  (_, digits_before) = unicode.split_suffix_where(before, unicode.is_digit)
  (digits_after, _) = unicode.split_prefix_where(after, unicode.is_digit)
  after.starts_with("//") or not (digits_before.is_empty() or digits_after.is_empty())
}

// Earlier versions took a bare link or time for a field, so a text that they saved may have one.
// This gives it the space that it got in the shared file.
pub fn with_old_fields_spaced(contents: [u8]) -> List<u8> {
  contents.split('\n')
    .map(line => {
      if line.utf8()?.cut(':') is some((label, some(rest))) and is_link_or_time(label, rest) {
        concat([label, ": ", rest])
      } else {
        copy line
      }
    })
    .join("\n".bytes)
}

// `attempts` saves a long run of identical pieces from trying the same ids again and again.
type IdMaker { salt: Str, taken: Set<Text>, attempts: Map<Text, Int> = Map() }

fn IdMaker.make(edit self, fields: Fields) -> Text {
  contents = render_fields(fields)
  edit attempt = @attempts.get_or_insert(contents, 0)
  loop {
    attempt += 1
    id = codec.hex(sha256.sha256("{@salt}\n{attempt}\n{contents}")[..5])
    if @taken.add(id) { return id }
  }
}

pub fn render(pieces: Pieces) -> Text {
  pieces.map((id, fields) => render_piece(id, fields)).join("\n")
}

pub fn render_piece(id: Str, fields: Fields) -> Text {
  render_fields(fields) + render_field("id", id)
}

fn render_fields(fields: Fields) -> Text {
  fields.map((name, value) => render_field(name, value)).join("")
}

pub fn render_field(name: Str, value: Str) -> Text {
  value.split('\n')
    .map(line => if line.is_empty() { "{name}:\n" } else { "{name}: {line}\n" })
    .join("")
}
