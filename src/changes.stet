// Describes what a draft changes, in a librarian's words.
import ./loans
import ./order
import ./records { Fields, Fragment, Pieces }

// Maps are equal in any order, so this compares their keys too.
pub fn are_none(base: Pieces, mine: Pieces) -> Bool {
  claim result == is_unchanged(base, mine)

  mine == base
    and mine.keys() == base.keys()
    and mine.all((id, fields) => fields.keys() == base[id].keys())
}

// Nothing was added, removed, edited or moved, not even a line within its piece.
pub spec fn is_unchanged(base: Pieces, mine: Pieces) -> Bool {
  mine == base and mine.keys() == base.keys() and every id, fields in mine {
    base.get(id) is some(original) and fields.keys() == original.keys()
  }
}

// `counts` has an item for each borrower whose loan is changed.
type Change { summary: Text, counts: List<Text> = [] }

fn Change.line(self) -> Text {
  if @counts.is_empty() { copy @summary } else { "{@summary}: {@counts.join("; ")}" }
}

fn describe(base: Pieces, mine: Pieces) -> List<Text> {
  find(base, mine).map(change => change.line())
}

// Describes the first `max_listed` changes, and counts the rest. A change to a loan is never left
// out, since only the librarian can spot one that has been returned meanwhile.
pub fn describe_briefly(base: Pieces, mine: Pieces, max_listed: Size) -> List<Text> {
  all = find(base, mine)
  var lines = List<Text>()
  for at, change in all {
    if at < max_listed or not change.counts.is_empty() { lines.push(change.line()) }
  }

  if lines.size < all.size { lines.push("and {all.size - lines.size} more") }
  lines
}

fn find(base: Pieces, mine: Pieces) -> List<Change> {
  // Deletions come first, since a long list is cut short when it's shown.
  var found = List<Change>()
  for id, fields in base {
    if mine.has(id) { continue }
    found.push(Change { summary: "deleted {fields["title"]}", counts: counts(base, mine, id) })
  }

  for id, fields in mine {
    summary = if base.get(id) is some(original) {
      names = changed_fields(original, fields)
      if names.is_empty() { continue }
      "changed {fields["title"]} ({names.join(", ")})"
    } else {
      "added {fields["title"]}"
    }

    found.push(Change { summary, counts: counts(base, mine, id) })
  }

  if order.is_rearranged(mine.keys(), base.keys()) {
    found.push(Change { summary: "changed the order of the pieces" })
  }

  found
}

fn counts(base: Pieces, mine: Pieces, id: Str) -> List<Text> {
  (was, now) = (loans.lines_of_piece(base.get(id)), loans.lines_of_piece(mine.get(id)))
  if was == now { return [] }
  (earlier, later) = (loans.by_borrower(was), loans.by_borrower(now))
  Set.of(earlier.keys() + later.keys()).keys().filter_map(borrower => {
    (had, has) = (loans.group(earlier, borrower), loans.group(later, borrower))
    name = (try loans.read(has.first() else had[0])).name
    (from, to) = (loans.total_copies(had), loans.total_copies(has))
    if from == to { none } else { "{name} from {from} to {to}" }
  })
}

// Describes a draft of which only `mine` can be read.
pub fn describe_partly(base: Pieces, mine: Pieces, fragments: [Fragment]) -> List<Text> {
  var lines = fragments
    .filter(fragment => fragment.is_disputed and not fragment.titles.is_empty())
    .map(fragment => "still disputed: {Set.of(fragment.titles).keys().join(" / ")}")

  unread = Set.of(fragments.flat_map(fragment => copy fragment.ids))
  missing = base.keys().filter(id => not mine.has(id) and not unread.has(id))
  traces = find_traces(fragments, Set.of(missing.map(id => copy base[id]["title"])))

  var deleted = Set<Text>()
  for id in missing {
    title = base[id]["title"]
    if traces.titles.has(title) { continue }
    if traces.may_be_any_piece or traces.words.has(id) {
      lines.push("can't find {title}, which may be in an unreadable part")
    } else {
      deleted.add(id)
    }
  }

  var compared = copy base
  compared.retain((id, _) => mine.has(id) or deleted.has(id))
  lines + describe(compared, mine)
}

// What fragments show of pieces whose id line is missing or can't be read.
type Traces { titles: Set<Text> = Set(), words: Set<Text> = Set(), may_be_any_piece: Bool = false }

fn find_traces(fragments: [Fragment], missing_titles: Set<Text>) -> Traces {
  var traces = Traces {}
  for fragment in fragments {
    for line in fragment.garbled + fragment.ids {
      for word in line.words() { traces.words.add(word) }
    }

    piece_count = if fragment.is_disputed { 1 } else { max(fragment.titles.size, 1) }
    if fragment.ids.size >= piece_count { continue }

    if fragment.titles.any(title => missing_titles.has(title)) {
      traces.titles.extend(fragment.titles)
    } else if fragment.titles.is_empty() or fragment.garbled.any(line => may_be_id_line(line)) {
      traces.may_be_any_piece = true
    }
  }

  traces
}

fn may_be_id_line(line: Str) -> Bool { line.lower_ascii().starts_with("i") }

// A slip in the editor or a full disk can empty a draft, which would pass for deleting its pieces.
pub fn looks_cut_short(base: Pieces, mine: Pieces) -> Bool {
  is_most(base.count((id, _) => not mine.has(id)), base)
}

// The same can happen to the shared file. If it has, this returns the ids of the pieces that only
// it has lost.
pub fn missing_if_cut_short(base: Pieces, mine: Pieces, theirs: Pieces) -> List<Text>? {
  claim (result is not none) == lacks_most(base, mine, theirs)
  claim if result is some(ids) {
    every id: Text {
      ids.has(id) == (base.has(id) and mine.has(id) and not theirs.has(id))
    }
  }

  missing = base.keys().filter(id => mine.has(id) and not theirs.has(id))
  if is_most(missing.size, base) { missing } else { none }
}

fn is_most(count: Size, base: Pieces) -> Bool { count > 1 and count * 2 > base.size }

pub spec fn lacks_most(base: Pieces, mine: Pieces, theirs: Pieces) -> Bool {
  lost = base.keys().count(id => mine.has(id) and not theirs.has(id))
  lost >= 2 and lost > base.size - lost
}

// Names each deleted piece that has loans, and its borrowers.
pub fn deleted_loans(base: Pieces, mine: Pieces) -> List<Text> {
  claim result.is_empty() == keeps_lent_pieces(base, mine)

  var lines = List<Text>()
  for id, piece in base {
    if not mine.has(id) and loans.out(piece) > 0 {
      lines.push("{loans.heading(piece)}: {loans.describe_borrowers(piece).join("; ")}")
    }
  }

  lines
}

pub spec fn keeps_lent_pieces(base: Pieces, mine: Pieces) -> Bool {
  every id, piece in base {
    mine.has(id) or loans.sum_of(loans.listed(piece.get("borrowed"))) <= 0
  }
}

fn changed_fields(base: Fields, mine: Fields) -> List<Text> {
  Set.of(mine.keys() + base.keys()).keys().filter(name => mine.get(name) != base.get(name))
}

test "each kind of change is described" {
  base = records.parse("title: A\nshelf: 1\nid: a\n\ntitle: B\nid: b\n\ntitle: C\nid: c", "")
  mine = records.parse("title: B\nid: b\n\ntitle: Ave\nid: a\n\ntitle: D", "")
  expect describe(base, base).is_empty() and are_none(base, base) and not are_none(base, mine)
  expect describe(base, mine)
    == ["deleted C", "changed Ave (title, shelf)", "added D", "changed the order of the pieces"]
}

test "only deleting more than half of the pieces, and more than one, looks like a slip" {
  (had, kept, is_slip) =
    each((1, 0, false), (2, 0, true), (3, 2, false), (3, 1, true), (4, 2, false), (5, 2, true))
  piece = "title: A\n\n"
  expect looks_cut_short(
    records.parse(piece.repeat(had), ""),
    records.parse(piece.repeat(kept), ""),
  ) == is_slip
}
