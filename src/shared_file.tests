import system { FakeDisk }
import tasks

const original = "title: A\nid: a\n\ntitle: B\nid: b\n\ntitle: C\nid: c\n"

const located: Path = "/here/choir.txt"

fn disk() -> FakeDisk {
  var fake = FakeDisk.new()
  fake.files["choir.txt"] = original.bytes
  fake
}

with Fs, Disk, FileInfo, FileControl = disk()

fn save_pieces(base: Pieces, mine: Pieces, choice: OrderChoice? = none) {
  _ = save(located, Proposal { base, mine }, Answers { order: choice })
}

fn save_text(mine: Str, choice: OrderChoice? = none) {
  save_pieces(records.parse(original, ""), records.parse(mine, ""), choice)
}

fn in_order(ids: Str) -> Text {
  ids.words().map(id => "title: {id.upper_ascii()}\nid: {id}\n").join("\n")
}

test "saves at the same time all get in" {
  _ = tasks.map(
    ["a", "b", "c"],
    id => save_text(original.replace("id: {id}", "shelf: 1\nid: {id}")),
  )
  expect io.read_text("choir.txt") == original.replace("id:", "shelf: 1\nid:")
}

test "a disagreement leaves the file alone" {
  save_text(original.replace("A", "Ave"))
  expect save_text(
    original.replace("A", "Agnus").replace("B", "Bogoroditse")
  ) fails Question.disagreement(_, _)
  expect io.read_text("choir.txt") == original.replace("A", "Ave")
}

test "two new orders need a choice, about the order that the file has now" {
  save_text(in_order("c b a"))
  mine = in_order("b a c")
  expect save_text(mine) fails Question.order(_, _)
  expect save_text(mine, OrderChoice {
    side: :mine,
    their_order: ["c", "a", "b"],
  }) fails Question.order(_, _)

  side = each(Side.all)
  save_text(mine, OrderChoice { side, their_order: ["c", "b", "a"] })
  expect io.read_text("choir.txt") == if side is :mine { mine } else { in_order("c b a") }
}

test "a file that's missing or damaged isn't written over" {
  io.save("choir.txt", "scribble")
  expect save_text(original) fails records.Unreadable { .. }
  create("choir.txt")
  expect io.read_text("choir.txt") == "scribble"

  io.remove("choir.txt")
  expect save_text(original) fails io.Error { reason: :missing, .. }
  expect not io.exists("choir.txt")
}

test "two librarians agree on the ids of a file that was typed by hand" {
  io.save("choir.txt", "title: A\n")
  base = read("choir.txt")
  text = records.render(base)
  save_pieces(base, records.parse(text.replace("title: A", "title: Ave"), "ann"))
  save_pieces(base, records.parse("{text}shelf: 1", "ben"))
  expect io.read_text("choir.txt") == text.replace("title: A", "title: Ave\nshelf: 1")
}

const root = 0
const ann = 1001
const ben = 1002
const choir = 50

// Makes the file Ann's, shared with the choir, and has someone else do what follows.
fn act_as(user: Int, group: Int) {
  file_details.chown("choir.txt", ann, choir)
  file_details.chmod("choir.txt", 0o660)
  Fs.user = user
  Fs.group = group
}

test "a colleague's file keeps its mode and group, and its owner only if root saves it" {
  (user, group, owner) = each((ben, choir, ben), (root, root, ann))
  act_as(user, group)
  save_text(original.replace("A", "Ave"))
  saved = file_details.metadata("choir.txt", true) else panic("the file is gone")
  expect (saved.mode, saved.group, saved.user) == (0o660, choir, owner)
}

test "a save that couldn't keep the file's group is refused" {
  act_as(ben, choir + 1)
  expect save_text(original.replace("A", "Ave")) fails io.Error { reason: :denied, .. }
  expect io.read_text("choir.txt") == original
}

// What a librarian can do to the line of a loan. Toggling adds or drops the comma that counts it.
type Fate = left | returned | respelled(Side) | moved(Place) | toggled

// `new` is a piece that the librarian adds.
type Place = a | b | new

// Each loan has a count that no other has, so that it can be followed whatever is done to it.
data Followed { name: Text, count: Int, place: Place, is_counted: Bool }

fn Followed.after(self, fate: Fate) -> Followed? {
  match fate {
    :left => copy self
    :returned => none
    :respelled(way) => Followed { ..self, name: "{@name} {way.name}" }
    :moved(place) => Followed { ..self, place }
    :toggled => Followed { ..self, is_counted: not @is_counted }
  }
}

fn library_of(lent: [Followed], librarian: Str) -> Pieces {
  var text = ""
  for place in Place.all {
    lines = lent
      .filter(loan => loan.place == place)
      .map(loan => "borrowed: {loan.name}{if loan.is_counted { "," } else { "" }} {loan.count}\n")
    if place is :new and lines.is_empty() { continue }
    text.add(
      "title: T\n{lines.join("")}id: {if place is :new { librarian } else { place.name }}\n\n"
    )
  }

  records.parse(text, "")
}

data History { is_counted: Bool, mine: Fate, theirs: Fate }

test "no quiet save doubles a loan or undoes its return, however it's been corrected or moved" (
  histories: [History; 3],
) {
  var base = List<Followed>(), mine = List<Followed>(), theirs = List<Followed>()
  for at, history in histories {
    place: Place = if at < 2 { :a } else { :b }
    loan = Followed { name: "Singer {at}", count: at + 1, place, is_counted: history.is_counted }
    base.push(loan)
    if loan.after(history.mine) is some(now) { mine.push(now) }
    if loan.after(history.theirs) is some(now) { theirs.push(now) }
  }

  their_file = records.render(library_of(theirs, "ben"))
  io.save("choir.txt", their_file)
  save_pieces(library_of(base, ""), library_of(mine, "ann")) catch Question(_) {
    expect mine != base and theirs != base and io.read_text("choir.txt") == their_file
    return
  }

  saved = io.read_text("choir.txt")
  for at, history in histories {
    is_returned = history.mine is :returned or history.theirs is :returned
    expect saved.count(" {at + 1}\n") == if is_returned { 0 } else { 1 }
  }
}

// Who has deleted a piece. `both` doesn't count as missing.
type Deleter = nobody | librarian | someone_else | both

test "a file is saved into unasked unless most of the draft's pieces are missing from it" (
  pieces: List<Deleter>,
  added_by_them: Bool,
) {
  var base = "", mine = "title: Gloria\n\n", theirs = ""
  for at, deleter in pieces {
    piece = "title: T\nid: {at}\n\n"
    base.add(piece)
    if deleter is :nobody | :someone_else { mine.add(piece) }
    if deleter is :nobody | :librarian { theirs.add(piece) }
  }

  if added_by_them { theirs.add("title: New\n\n".repeat(pieces.size)) }
  io.save("choir.txt", theirs)
  save_pieces(records.parse(base, ""), records.parse(mine, "ann")) catch Question(_) {}

  missing = pieces.count(deleter => deleter is :someone_else)
  expect (io.read_text("choir.txt") == theirs) == (missing > 1 and missing > pieces.size - missing)
}
