// There are few values, so that pieces often share a title or a composer.
type Few = Int where 0 <= it <= 2
data Drawn { title: Few, composer: Few }

fn Drawn.text(self) -> Text { "title: {@title}\ncomposer: {@composer}\n" }

test "a saved piece that could be either of two isn't recognized, and only that one is unsure" (
  saved: List<Drawn>,
  typed: List<Drawn>,
) {
  known = records.parse(saved.map(piece => piece.text()).join("\n"), "")
  mine = records.parse(typed.map(piece => piece.text()).join("\n"), "", known)

  // An unchanged piece is no clue to any other.
  var clues = copy typed, changed = Map<Text, Drawn>()
  for at, piece in saved {
    if clues.find(piece) is some(same) {
      clues.remove(same)
    } else {
      changed[known.key_at(at)] = piece
    }
  }

  changed.retain((_, piece) => {
    clues.any(clue => clue.title == piece.title)
      and clues.any(clue => clue.composer == piece.composer)
  })

  expect not changed.any((id, _) => mine.has(id))
  expect unsure_pieces(known, known, mine).keys() == changed.keys()
}

test "a piece with an id of its own is a clue to one that's lost, but hinders no match" {
  known = records.parse("title: Gloria\ncomposer: Vivaldi\nid: v", "")
  rutter = "title: Gloria\ncomposer: Rutter\nid: r\n\n"
  has_id = each(true, false)
  retitled = "title: Gloria in D\ncomposer: Vivaldi\n{if has_id { "id: d" } else { "" }}"
  mine = records.parse(rutter + retitled, "", known)
  expect mine.has("v") == not has_id and unsure_pieces(known, known, mine).has("v") == has_id
}
