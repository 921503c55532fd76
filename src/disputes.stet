// Writes out a merge that has disagreements, for the librarian to finish in the editor.
import ./merge
import ./order { Side }
import ./records { Fields, Pieces, advice_mark, divider, mine_marker, theirs_marker }

// `text` is the whole repertoire. It has every change that merged, and both versions of the rest.
// `titles` names the pieces that have a disagreement.
pub data Marked { text: Text, titles: List<Text> }

pub fn mark(base: Pieces, mine: Pieces, theirs: Pieces, preferred: Side) -> Marked {
  var paragraphs = List<Text>(), titles = List<Text>()
  for id in order.merge(base.keys(), mine.keys(), theirs.keys(), preferred) {
    match merge.merge_piece(base.get(id), mine.get(id), theirs.get(id)) {
      :gone => {}
      :kept(fields) => paragraphs.push(records.render_piece(id, fields))
      :disputed => {
        paragraphs.push(mark_piece(id, base.get(id), mine.get(id), theirs.get(id)))
        titles.push((mine.get(id) else theirs[id])["title"])
      }
    }
  }

  Marked { text: paragraphs.join("\n"), titles }
}

fn mark_piece(id: Str, base: read Fields?, mine: read Fields?, theirs: read Fields?) -> Text {
  if base is some(original) and mine is some(my_fields) and theirs is some(their_fields) {
    return mark_fields(original, my_fields, their_fields) + records.render_field("id", id)
  }

  reason = if mine is none {
    "You deleted this piece, and someone else changed it."
  } else if theirs is none {
    "You changed this piece, and someone else deleted it."
  } else {
    "You and someone else each added a piece with this id."
  }

  both_versions(
    reason,
    mine.map(fields => records.render_piece(id, fields)),
    theirs.map(fields => records.render_piece(id, fields)),
  )
}

fn mark_fields(base: Fields, mine: Fields, theirs: Fields) -> Text {
  var text = ""
  for name in merge.field_names(base, mine, theirs) {
    match merge.choose(base.get(name), mine.get(name), theirs.get(name)) {
      :gone => {}
      :kept(value) => text += records.render_field(name, value)
      :disputed => text += both_versions(
        field_reason(name, base.get(name)),
        mine.get(name).map(value => records.render_field(name, value)),
        theirs.get(name).map(value => records.render_field(name, value)),
      )
    }
  }

  text
}

fn field_reason(name: Str, original: read Text?) -> Text {
  value = original else return "You and someone else each filled in \"{name}\"."
  "You and someone else each changed \"{name}\". It was: {value.replace("\n", " / ")}"
}

fn both_versions(reason: Str, mine: Text?, theirs: Text?) -> Text {
  deleted = "{advice_mark} (deleted)\n"
  "{advice_mark} {reason}\n{mine_marker}\n{mine else deleted}{divider}\n{theirs else deleted}{theirs_marker}\n"
}
