// Recognizes new pieces from one save to the next. An editor's window that stays open never gets
// their id lines, so there's only their contents to go by.
import ./records { Fields, Pieces }

// These are tried in order.
type Likeness = identical | same_title | only_retitled

// Returns the id from `known` that each piece of `typed` is recognized as, by its position.
pub fn recognize(typed: Map<Int, Fields>, known: Pieces) -> Map<Int, Text> {
  var found = Map<Int, Text>(), used = Set<Text>()
  for likeness in Likeness.all {
    candidates =
      known.keys().filter(id => not used.has(id)).group_by(id => features(known[id], likeness))
    unrecognized =
      typed.keys().filter(at => not found.has(at)).group_by(at => features(typed[at], likeness))

    for shared, positions in unrecognized {
      ids = candidates.get(shared) else continue

      // A wrong guess would put someone else's change on the wrong piece.
      if likeness is not :identical and (ids.size > 1 or positions.size > 1) { continue }
      for nth, at in positions.first_items(ids.size) {
        found[at] = ids[nth]
        used.add(ids[nth])
      }
    }
  }

  found
}

// Two pieces are alike in this way if they have the same features.
fn features(fields: Fields, likeness: Likeness) -> List<(Text, Text)> {
  lines = fields.map((name, value) => (copy name, copy value)).sorted()
  match likeness {
    :identical => lines
    :same_title => lines.filter(line => line.0 == "title")
    :only_retitled => lines.filter(line => line.0 != "title")
  }
}
