// Recognizes new pieces from one save to the next. An editor's window that stays open never gets
// their id lines, so there's only their contents to go by.
import ./records { Fields, Pieces }

// These are tried in order.
type Likeness = identical | same_title | only_retitled

// Returns the id from `known` that each piece of `typed` is recognized as, by its position.
pub fn recognize(typed: Map<Int, Fields>, known: Pieces) -> Map<Int, Text> {
  var found = Map<Int, Text>(), used = Set<Text>(), unsure = Pieces()
  for likeness in Likeness.all {
    if likeness is :same_title {
      rest = typed.filter_map((at, fields) => if found.has(at) { none } else { copy fields })
      unsure = pointing_both_ways(records.without(known, used), rest)
    }

    candidates =
      known.keys().filter(id => not used.has(id)).group_by(id => features(known[id], likeness))
    unrecognized =
      typed.keys().filter(at => not found.has(at)).group_by(at => features(typed[at], likeness))

    for shared, positions in unrecognized {
      ids = candidates.get(shared) else continue

      // A wrong guess would put someone else's change on the wrong piece.
      if likeness is not :identical and (ids.size > 1 or positions.size > 1) { continue }
      if unsure.has(ids[0]) { continue }
      for nth, at in positions.first_items(ids.size) {
        found[at] = ids[nth]
        used.add(ids[nth])
      }
    }
  }

  found
}

// The pieces of `known` that `mine` may still have, though `recognize` wouldn't guess where.
pub fn unsure_pieces(known: Pieces, base: Pieces, mine: Pieces) -> Pieces {
  if known.is_empty() { return Pieces() }
  typed = mine.filter_map((id, fields) => {
    is_new_or_changed = not base.has(id) or (known.has(id) and base[id] != fields)
    if is_new_or_changed { copy fields } else { none }
  })

  pointing_both_ways(records.without(known, Set.of(mine.keys())), typed)
}

// The pieces of `known` whose title is on one of `typed`, and whose other fields are on another.
// None of `typed` is identical to one of them.
fn pointing_both_ways(known: Pieces, typed: [Fields]) -> Pieces {
  traces = Traces.of(typed)
  var found = copy known
  found.retain((_, fields) => traces.has_title_of(fields) and traces.has_rest_of(fields))
  found
}

// The ids of the pieces that have the title, or the other fields, of any of `originals`.
pub fn lookalikes(pieces: Pieces, originals: [Fields]) -> List<Text> {
  traces = Traces.of(originals)
  pieces.keys().filter(id => traces.has_title_of(pieces[id]) or traces.has_rest_of(pieces[id]))
}

// The titles of some pieces, and the rest of each one's fields.
type Traces { titles: Set<Features>, rests: Set<Features> }

fn Traces.of(pieces: [Fields]) -> Traces {
  Traces {
    titles: Set.of(pieces.map(fields => features(fields, :same_title))),
    rests: Set.of(pieces.map(fields => features(fields, :only_retitled))),
  }
}

fn Traces.has_title_of(self, piece: Fields) -> Bool { @titles.has(features(piece, :same_title)) }
fn Traces.has_rest_of(self, piece: Fields) -> Bool { @rests.has(features(piece, :only_retitled)) }

type Features = List<(Text, Text)>

// Two pieces are alike in this way if they have the same features.
fn features(fields: Fields, likeness: Likeness) -> Features {
  lines = fields.map((name, value) => (copy name, copy value)).sorted()
  match likeness {
    :identical => lines
    :same_title => lines.filter(line => line.0 == "title")
    :only_retitled => lines.filter(line => line.0 != "title")
  }
}
