// Merges a piece's `borrowed` lines, borrower by borrower. The uncounted lines go together, as if
// they were one more borrower's.
import ./loans { borrower_of, by_borrower, group, own, uncounted }
import ./order

// One version of a `disputed` borrower's lines is among the `lines`, to show where they go.
pub data Merged { lines: List<Text>, disputed: Map<Text, Versions> }

pub data Versions { base: List<Text>, mine: List<Text>, theirs: List<Text> }

pub fn merge(base: [Text], mine: [Text], theirs: [Text]) -> Merged {
  claim every borrower: Text { settles(base, mine, theirs, result, borrower) }
  claim every line in result.lines { mine.has(line) or theirs.has(line) }

  (base_groups, my_groups, their_groups) =
    (by_borrower(base), by_borrower(mine), by_borrower(theirs))
  var from_mine = Set<Text>(), disputed = Map<Text, Versions>()
  borrowers = my_groups.keys() + their_groups.keys()
  for at, borrower in borrowers {
    invariant every other: Text {
      if borrowers[..at].has(other) {
        is_right_side(base, mine, theirs, other, from_mine.has(other))
      } else {
        not from_mine.has(other)
      }
    }

    invariant every other: Text {
      disputed.has(other) == (borrowers[..at].has(other) and disagree(base, mine, theirs, other))
    }

    invariant every other: Text {
      if disputed.get(other) is some(versions) { are_versions(base, mine, theirs, versions, other) }
    }

    was = group(base_groups, borrower)
    (my, their) = (group(my_groups, borrower), group(their_groups, borrower))
    if is_disputed(borrower, was, my, their) {
      disputed[borrower] = Versions { base: was, mine: my, theirs: their }
    }

    if takes_mine(borrower, was, my, their) { from_mine.add(borrower) }
  }

  kept = select(theirs, from_mine, is_among: false) + select(mine, from_mine, is_among: true)
  lines = arrange(kept, base, mine, theirs)
  prove every line in lines { mine.has(line) or theirs.has(line) } by {
    borrower = loans.owner(line)
    prove own(lines, borrower).has(line)
    prove own(lines, borrower) == own(mine, borrower)
      or own(lines, borrower) == own(theirs, borrower)
  }

  prove every borrower: Text {
    borrowers.has(borrower) or (own(mine, borrower).size == 0 and own(theirs, borrower).size == 0)
  }

  Merged { lines, disputed }
}

// The lines of those who are among these borrowers, or of those who aren't.
fn select(lines: [Text], borrowers: Set<Text>, is_among: Bool) -> List<Text> {
  claim every borrower: Text {
    own(result, borrower)
      == if borrowers.has(borrower) == is_among { own(lines, borrower) } else { [] }
  }

  var kept = List<Text>()
  for at, line in lines {
    invariant every borrower: Text {
      own(kept, borrower)
        == if borrowers.has(borrower) == is_among { own(lines[..at], borrower) } else { [] }
    }

    if borrowers.has(borrower_of(line)) == is_among { kept.push(line) }
  }

  kept
}

fn is_disputed(borrower: Str, base: [Text], mine: [Text], theirs: [Text]) -> Bool {
  not is_same(borrower, mine, base)
    and not is_same(borrower, theirs, base)
    and not is_same(borrower, mine, theirs)
}

fn takes_mine(borrower: Str, base: [Text], mine: [Text], theirs: [Text]) -> Bool {
  if is_disputed(borrower, base, mine, theirs) { return not mine.is_empty() }
  theirs == base or not (is_same(borrower, mine, base) or is_same(borrower, mine, theirs))
}

// Whether two versions differ only in the order of their loans.
pub fn are_alike(one: [Text], other: [Text]) -> Bool {
  claim result == every borrower: Text { agree(one, other, borrower) }

  (first, second) = (by_borrower(one), by_borrower(other))
  (first.keys() + second.keys()).all(borrower => {
    is_same(borrower, group(first, borrower), group(second, borrower))
  })
}

// The order of the uncounted lines matters, as it does in any other field.
fn is_same(borrower: Str, one: [Text], other: [Text]) -> Bool {
  claim result == same(borrower, one, other)

  if borrower == uncounted { one == other } else { has_same_lines(one, other) }
}

fn has_same_lines(one: [Text], other: [Text]) -> Bool {
  claim result == is_permutation(one, other)

  one.sorted() == other.sorted()
}

// My order leads, unless only they have a new one. Merging my draft again with the result has to
// leave it as it is, since that's how an interrupted save is found to have got through. So their
// new order only counts if it still shows in the result.
fn arrange(kept: [Text], base: [Text], mine: [Text], theirs: [Text]) -> List<Text> {
  claim every borrower: Text { own(result, borrower) == own(kept, borrower) }

  if has_new_order(theirs, base) and not has_new_order(mine, base) {
    lines = follow(kept, theirs)
    if has_new_order(lines, base) { return lines }
  }

  // The borrowers that I added at the end stay at the end, as new pieces do.
  known = by_borrower(base)
  last_known = mine.find_last_where(line => known.has(borrower_of(line))) else -1
  follow(kept, mine[..last_known + 1])
}

// A line is recognized by its text or by its borrower, if no other line has the same one.
fn has_new_order(lines: [Text], base: [Text]) -> Bool {
  order.is_rearranged(unrepeated(lines), unrepeated(base))
    or order.is_rearranged(unrepeated(lines.map(borrower_of)), unrepeated(base.map(borrower_of)))
}

fn unrepeated(items: [Text]) -> List<Text> {
  var counts = Map<Text, Int>()
  for item in items { counts.increment(item) }
  items.filter(item => counts[item] == 1)
}

// Puts each borrower's lines, in order, in the places that they have in `leader`. The rest go last.
fn follow(lines: [Text], leader: [Text]) -> List<Text> {
  claim every borrower: Text { own(result, borrower) == own(lines, borrower) }

  groups = by_borrower(lines)
  var placed = List<Text>(), used = Map<Text, Int>()

  // On the first pass over `leader`, a turn places one line. After that, it places all that are
  // left.
  turns = leader + leader + lines
  for at, line in turns {
    invariant every other: Text {
      count = used.get(other) else 0
      0 <= count <= own(lines, other).size and own(placed, other) == own(lines, other)[..count]
    }

    invariant every done in leader.size..at {
      (used.get(borrower_of(turns[done])) else 0) == own(lines, borrower_of(turns[done])).size
    }

    borrower = borrower_of(line)
    waiting = groups.get(borrower) else continue
    start = used.get(borrower) else 0
    end = if at < leader.size { min(start + 1, waiting.size) } else { waiting.size }
    placed.extend(waiting[start..end])
    used[borrower] = end
  }

  placed
}

pub spec fn same(borrower: Text, one: [[u8]], other: [[u8]]) -> Bool {
  if borrower == uncounted { one == other } else { is_permutation(one, other) }
}

// Two versions have the same lines for this borrower, each as many times.
pub spec fn agree(one: [[u8]], other: [[u8]], borrower: Text) -> Bool {
  same(borrower, own(one, borrower), own(other, borrower))
}

// Both changed this borrower's lines, in different ways.
pub spec fn disagree(base: [[u8]], mine: [[u8]], theirs: [[u8]], borrower: Text) -> Bool {
  not agree(mine, base, borrower)
    and not agree(theirs, base, borrower)
    and not agree(mine, theirs, borrower)
}

// This borrower has the lines of whoever changed them, or else the ones that they had.
pub spec fn keeps_change(
  base: [[u8]],
  mine: [[u8]],
  theirs: [[u8]],
  merged: [[u8]],
  borrower: Text,
) -> Bool {
  (agree(mine, base, borrower) or agree(merged, mine, borrower))
    and (agree(theirs, base, borrower) or agree(merged, theirs, borrower))
    and (not agree(mine, base, borrower)
      or not agree(theirs, base, borrower)
      or agree(merged, base, borrower))
}

pub spec fn settles(
  base: [[u8]],
  mine: [[u8]],
  theirs: [[u8]],
  merged: Merged,
  borrower: Text,
) -> Bool {
  if merged.disputed.get(borrower) is some(versions) {
    disagree(base, mine, theirs, borrower)
      and are_versions(base, mine, theirs, versions, borrower)
      and own(merged.lines, borrower).size > 0
  } else {
    not disagree(base, mine, theirs, borrower)
      and keeps_change(base, mine, theirs, merged.lines, borrower)
  }
}

spec fn are_versions(
  base: [[u8]],
  mine: [[u8]],
  theirs: [[u8]],
  versions: Versions,
  borrower: Text,
) -> Bool {
  versions.base == own(base, borrower)
    and versions.mine == own(mine, borrower)
    and versions.theirs == own(theirs, borrower)
}

spec fn is_right_side(
  base: [[u8]],
  mine: [[u8]],
  theirs: [[u8]],
  borrower: Text,
  is_mine: Bool,
) -> Bool {
  chosen = if is_mine { mine } else { theirs }
  if disagree(base, mine, theirs, borrower) {
    own(chosen, borrower).size > 0
  } else {
    keeps_change(base, mine, theirs, chosen, borrower)
  }
}
