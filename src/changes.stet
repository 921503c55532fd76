// Finds what a draft changes, and describes it in a librarian's words.
import ./loans
import ./order
import ./records { Fields, Fragment, Pieces }

// Maps are equal in any order, so this compares their keys too.
pub fn are_none(base: Pieces, mine: Pieces) -> Bool {
  claim result == is_unchanged(base, mine)

  mine == base
    and mine.keys() == base.keys()
    and mine.all((id, fields) => fields.keys() == base[id].keys())
}

// Nothing was added, removed, edited or moved, not even a line within its piece.
pub spec fn is_unchanged(base: Pieces, mine: Pieces) -> Bool {
  mine == base and mine.keys() == base.keys() and every id, fields in mine {
    base.get(id) is some(original) and fields.keys() == original.keys()
  }
}

// `counts` has an item for each borrower whose loan is changed.
type Change { summary: Text, counts: List<Text> = [] }

fn Change.line(self) -> Text {
  if @counts.is_empty() { copy @summary } else { "{@summary}: {@counts.join("; ")}" }
}

fn describe(base: Pieces, mine: Pieces) -> List<Text> {
  find(base, mine).map(change => change.line())
}

// Describes the first `max_listed` changes, and counts the rest. A change to a loan is never left
// out, since only the librarian can spot one that has been returned meanwhile.
pub fn describe_briefly(base: Pieces, mine: Pieces, max_listed: Size) -> List<Text> {
  all = find(base, mine)
  var lines = List<Text>()
  for at, change in all {
    if at < max_listed or not change.counts.is_empty() { lines.push(change.line()) }
  }

  if lines.size < all.size { lines.push("and {all.size - lines.size} more") }
  lines
}

fn find(base: Pieces, mine: Pieces) -> List<Change> {
  // Deletions come first, since a long list is cut short when it's shown.
  var found = List<Change>()
  for id, fields in base {
    if mine.has(id) { continue }
    found.push(Change { summary: "deleted {fields["title"]}", counts: counts(base, mine, id) })
  }

  for id, fields in mine {
    summary = if base.get(id) is some(original) {
      names = changed_fields(original, fields)
      if names.is_empty() { continue }
      "changed {fields["title"]} ({names.join(", ")})"
    } else {
      "added {fields["title"]}"
    }

    found.push(Change { summary, counts: counts(base, mine, id) })
  }

  if order.is_rearranged(mine.keys(), base.keys()) {
    found.push(Change { summary: "changed the order of the pieces" })
  }

  found
}

fn changed_fields(base: Fields, mine: Fields) -> List<Text> {
  Set.of(mine.keys() + base.keys()).keys().filter(name => mine.get(name) != base.get(name))
}

fn counts(base: Pieces, mine: Pieces, id: Str) -> List<Text> {
  (was, now) = (loans.lines_of_piece(base.get(id)), loans.lines_of_piece(mine.get(id)))
  if was == now { return [] }
  (earlier, later) = (loans.by_borrower(was), loans.by_borrower(now))
  Set.of(earlier.keys() + later.keys()).keys().filter_map(borrower => {
    (had, has) = (loans.group(earlier, borrower), loans.group(later, borrower))
    name = (try loans.read(has.first() else had[0])).name
    (from, to) = (loans.total_copies(had), loans.total_copies(has))
    if from == to { none } else { "{name} from {from} to {to}" }
  })
}

// Describes a draft of which only `mine` can be read.
pub fn describe_partly(base: Pieces, mine: Pieces, fragments: [Fragment]) -> List<Text> {
  var lines = fragments
    .filter(fragment => fragment.is_disputed and not fragment.titles.is_empty())
    .map(fragment => "still disputed: {Set.of(fragment.titles).keys().join(" / ")}")

  unread = Set.of(fragments.flat_map(fragment => copy fragment.ids))
  missing = base.keys().filter(id => not mine.has(id) and not unread.has(id))
  remains = find_remains(fragments, Set.of(missing.map(id => copy base[id]["title"])))

  var deleted = Set<Text>()
  for id in missing {
    title = base[id]["title"]
    if remains.titles.has(title) { continue }
    if remains.may_be_any_piece or remains.words.has(id) {
      lines.push("can't find {title}, which may be in an unreadable part")
    } else {
      deleted.add(id)
    }
  }

  var compared = copy base
  compared.retain((id, _) => mine.has(id) or deleted.has(id))
  lines + describe(compared, mine)
}

// What fragments show of pieces whose id line is missing or can't be read.
type Remains { titles: Set<Text> = Set(), words: Set<Text> = Set(), may_be_any_piece: Bool = false }

fn find_remains(fragments: [Fragment], missing_titles: Set<Text>) -> Remains {
  var remains = Remains {}
  for fragment in fragments {
    for line in fragment.garbled + fragment.ids {
      for word in line.words() { remains.words.add(word) }
    }

    piece_count = if fragment.is_disputed { 1 } else { max(fragment.titles.size, 1) }
    if fragment.ids.size >= piece_count { continue }

    if fragment.titles.any(title => missing_titles.has(title)) {
      remains.titles.extend(fragment.titles)
    } else if fragment.titles.is_empty() or fragment.garbled.any(line => may_be_id_line(line)) {
      remains.may_be_any_piece = true
    }
  }

  remains
}

fn may_be_id_line(line: Str) -> Bool { line.lower_ascii().starts_with("i") }

test "each kind of change is described" {
  base = records.parse("title: A\nshelf: 1\nid: a\n\ntitle: B\nid: b\n\ntitle: C\nid: c", "")
  mine = records.parse("title: B\nid: b\n\ntitle: Ave\nid: a\n\ntitle: D", "")
  expect describe(base, base).is_empty() and are_none(base, base) and not are_none(base, mine)
  expect describe(base, mine)
    == ["deleted C", "changed Ave (title, shelf)", "added D", "changed the order of the pieces"]
}
