// Recognizes new pieces from one save to the next. An editor's window that stays open never gets
// their id lines, so there's only their contents to go by.
import ./records { Fields, Pieces }

type Likeness = identical | same_title | only_retitled

// Returns the id from `known` that each piece of `typed` is recognized as, by its position.
pub fn recognize(typed: Map<Int, Fields>, known: Pieces) -> Map<Int, Text> {
  var found = Map<Int, Text>()
  for (ids, positions) in candidates(typed, known, found, :identical) {
    for nth, at in positions.first_items(ids.size) { found[at] = ids[nth] }
  }

  clues = Clues.of(typed.filter_map((at, fields) => if found.has(at) { none } else { copy fields }))
  for likeness in [Likeness.same_title, :only_retitled] {
    for (ids, positions) in candidates(typed, known, found, likeness) {
      // A wrong guess would put someone else's change on the wrong piece.
      if ids is [id] and positions is [at] and not clues.point_both_ways(known[id]) {
        found[at] = id
      }
    }
  }

  found
}

// Groups the known and typed pieces that are alike in this way, and haven't been `found` yet.
fn candidates(
  typed: Map<Int, Fields>,
  known: Pieces,
  found: Map<Int, Text>,
  likeness: Likeness,
) -> List<(List<Text>, List<Int>)> {
  used = Set.of(found.values())
  ids = known.keys().filter(id => not used.has(id)).group_by(id => features(known[id], likeness))
  typed.keys()
    .filter(at => not found.has(at))
    .group_by(at => features(typed[at], likeness))
    .filter_map((shared, positions) => (copy try ids.get(shared), copy positions))
}

// The pieces of `known` that `mine` lacks, but may still have as either of two others.
//
// That covers those that `recognize` wouldn't guess at, since its clues are the pieces that differ
// from what was last saved, and so are these. But these also include the pieces that it never looks
// at or has already matched: one with an id line, or one from a save that may not have got through.
// Such a piece is no reason to refuse a match, but it may be what a lost piece has become.
pub fn unsure_pieces(known: Pieces, base: Pieces, mine: Pieces) -> Pieces {
  if known.is_empty() { return Pieces() }
  clues = Clues.of(mine.filter_map((id, fields) => {
    is_new_or_changed = not base.has(id) or (known.has(id) and base[id] != fields)
    if is_new_or_changed { copy fields } else { none }
  }))

  var unsure = records.without(known, Set.of(mine.keys()))
  unsure.retain((_, fields) => clues.point_both_ways(fields))
  unsure
}

// The ids of the pieces that have the title, or the other fields, of any of `originals`.
pub fn lookalikes(pieces: Pieces, originals: [Fields]) -> List<Text> {
  clues = Clues.of(originals)
  pieces.keys().filter(id => clues.has_title_of(pieces[id]) or clues.has_rest_of(pieces[id]))
}

// The titles of some pieces, and the rest of each one's fields.
type Clues { titles: Set<Features>, rests: Set<Features> }

fn Clues.of(pieces: [Fields]) -> Clues {
  Clues {
    titles: Set.of(pieces.map(fields => features(fields, :same_title))),
    rests: Set.of(pieces.map(fields => features(fields, :only_retitled))),
  }
}

fn Clues.has_title_of(self, piece: Fields) -> Bool { @titles.has(features(piece, :same_title)) }
fn Clues.has_rest_of(self, piece: Fields) -> Bool { @rests.has(features(piece, :only_retitled)) }

// Whether this piece's title is on one of those pieces, and its other fields are on another. None
// of them is identical to it, or it would have been recognized.
fn Clues.point_both_ways(self, piece: Fields) -> Bool {
  @has_title_of(piece) and @has_rest_of(piece)
}

type Features = List<(Text, Text)>

// Two pieces are alike in this way if they have the same features.
fn features(fields: Fields, likeness: Likeness) -> Features {
  lines = fields.map((name, value) => (copy name, copy value)).sorted()
  match likeness {
    :identical => lines
    :same_title => lines.filter(line => line.0 == "title")
    :only_retitled => lines.filter(line => line.0 != "title")
  }
}
