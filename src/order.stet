// Merges the order of a list of keys, such as the ids of pieces or the names of a piece's fields.
// `base` is the list that a draft began with, `mine` is the draft's, and `theirs` is the shared
// one.

pub type Side = mine | theirs

// The first place where two different new orders part, and the key that each side has there.
pub data Clash { mine: Text, theirs: Text }

pub fn find_clash(base: [Text], mine: [Text], theirs: [Text]) -> Clash? {
  if not has_new_order(base, mine, theirs) or not has_new_order(base, theirs, mine) { return none }
  my_order = shared_with(mine, theirs)
  their_order = shared_with(theirs, mine)
  for at, key in my_order {
    if key != their_order[at] { return Clash { mine: key, theirs: their_order[at] } }
  }

  none
}

// Returns the keys of both sides, in the order of the side that rearranged them. If both did, it's
// the order of `preferred`.
pub fn merge(base: [Text], mine: [Text], theirs: [Text], preferred: Side) -> List<Text> {
  // Whatever the order, no key is lost.
  claim every key in mine { result.has(key) }
  claim every key in theirs { result.has(key) }

  is_mine = has_new_order(base, mine, theirs)
    and (preferred is :mine or not has_new_order(base, theirs, mine))
  places = if is_mine { weave(base, mine, theirs) } else { weave(base, theirs, mine) }
  var keys = mine + theirs
  keys.sort_by(key => places[key])
  keys.dedup()
  keys
}

// Moving a key that the other side removed doesn't count.
fn has_new_order(base: [Text], side: [Text], other: [Text]) -> Bool {
  is_rearranged(shared_with(side, other), base)
}

// Adding or removing keys isn't a new order.
pub fn is_rearranged(keys: [Text], base: [Text]) -> Bool {
  shared_with(keys, base) != shared_with(base, keys)
}

fn shared_with(keys: [Text], others: [Text]) -> List<Text> {
  known = Set.of(others)
  keys.filter(key => known.has(key))
}

// Gives each key a place to sort by. A key that only `other` has stays behind the key that it
// follows there, and one that was added at the end stays at the end.
fn weave(base: [Text], leader: [Text], other: [Text]) -> Map<Text, (Int, Int)> {
  var places = Map<Text, (Int, Int)>()
  for at, key in leader { places[key] = (at, 0) }

  original = Set.of(base)
  last_known = other.find_last_where(key => places.has(key) or original.has(key)) else -1
  var behind = -1
  for at, key in other {
    if places.get(key) is some((position, _)) {
      behind = position
    } else {
      places[key] = (if at > last_known { leader.size } else { behind }, at + 1)
    }
  }

  places
}
