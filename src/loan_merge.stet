// Merges a piece's `borrowed` lines, borrower by borrower. The uncounted lines go together, as if
// they were one more borrower's.
import ./loans { borrower_of, by_borrower, group, uncounted }
import ./order

// One version of a `disputed` borrower's lines is among the `lines`, to show where they go.
pub data Merged { lines: List<Text>, disputed: Map<Text, Versions> }

pub data Versions { base: List<Text>, mine: List<Text>, theirs: List<Text> }

pub fn merge(base: [Text], mine: [Text], theirs: [Text]) -> Merged {
  (base_groups, my_groups, their_groups) =
    (by_borrower(base), by_borrower(mine), by_borrower(theirs))
  var from_mine = Set<Text>(), disputed = Map<Text, Versions>()
  for borrower in my_groups.keys() + their_groups.keys() {
    was = group(base_groups, borrower)
    (my, their) = (group(my_groups, borrower), group(their_groups, borrower))
    if is_disputed(borrower, was, my, their) {
      disputed[borrower] = Versions { base: was, mine: my, theirs: their }
    }

    if takes_mine(borrower, was, my, their) { from_mine.add(borrower) }
  }

  kept = theirs.filter(line => not from_mine.has(borrower_of(line)))
    + mine.filter(line => from_mine.has(borrower_of(line)))
  Merged { lines: arrange(kept, base, mine, theirs), disputed }
}

fn is_disputed(borrower: Str, base: [Text], mine: [Text], theirs: [Text]) -> Bool {
  not is_same(borrower, mine, base)
    and not is_same(borrower, theirs, base)
    and not is_same(borrower, mine, theirs)
}

fn takes_mine(borrower: Str, base: [Text], mine: [Text], theirs: [Text]) -> Bool {
  if is_disputed(borrower, base, mine, theirs) { return not mine.is_empty() }
  theirs == base or not (is_same(borrower, mine, base) or is_same(borrower, mine, theirs))
}

// Whether two versions differ only in the order of their loans.
pub fn are_alike(one: [Text], other: [Text]) -> Bool {
  (first, second) = (by_borrower(one), by_borrower(other))
  (first.keys() + second.keys()).all(borrower => {
    is_same(borrower, group(first, borrower), group(second, borrower))
  })
}

// The order of the uncounted lines matters, as it does in any other field.
fn is_same(borrower: Str, one: [Text], other: [Text]) -> Bool {
  if borrower == uncounted { one == other } else { one.sorted() == other.sorted() }
}

// My order leads, unless only they have a new one. Merging my draft again with the result has to
// leave it as it is, since that's how an interrupted save is found to have got through. So their
// new order only counts if it still shows in the result.
fn arrange(kept: [Text], base: [Text], mine: [Text], theirs: [Text]) -> List<Text> {
  if has_new_order(theirs, base) and not has_new_order(mine, base) {
    lines = follow(kept, theirs)
    if has_new_order(lines, base) { return lines }
  }

  // The borrowers that I added at the end stay at the end, as new pieces do.
  known = by_borrower(base)
  last_known = mine.find_last_where(line => known.has(borrower_of(line))) else -1
  follow(kept, mine[..last_known + 1])
}

// A line is recognized by its text or by its borrower, if no other line has the same one.
fn has_new_order(lines: [Text], base: [Text]) -> Bool {
  order.is_rearranged(unrepeated(lines), unrepeated(base))
    or order.is_rearranged(unrepeated(lines.map(borrower_of)), unrepeated(base.map(borrower_of)))
}

fn unrepeated(items: [Text]) -> List<Text> {
  var counts = Map<Text, Int>()
  for item in items { counts.increment(item) }
  items.filter(item => counts[item] == 1)
}

// Puts each borrower's lines, in order, in the places that they have in `leader`. The rest go last.
fn follow(lines: [Text], leader: [Text]) -> List<Text> {
  groups = by_borrower(lines)
  var placed = List<Text>(), used = Map<Text, Int>()

  // On the first pass over `leader`, a turn places one line. After that, it places all that are
  // left.
  turns = leader + leader + lines
  for at, line in turns {
    borrower = borrower_of(line)
    own = groups.get(borrower) else continue
    start = used.get(borrower) else 0
    end = if at < leader.size { min(start + 1, own.size) } else { own.size }
    placed.extend(own[start..end])
    used[borrower] = end
  }

  placed
}
