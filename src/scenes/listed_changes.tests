// What's listed of a draft's changes, even if only part of it can be read.
import server/scenarios
import ../main { with_choir }
import ../records
import ./helpers {
  ann_edits, ann_is_interrupted, ann_puts_off_a_disagreement, anns_drafts, ben_saves, edit_as,
  listed_in_offer, read_draft, shared, write_draft,
}
import ./samples { add_gloria, ave, four_pieces, lamb, locus, namesakes, new_piece, respell_ann }

test "the offer and the save both give a changed loan's borrower and counts" with scenarios {
  with_choir(namesakes, () => {
    ann_is_interrupted("id: d>borrowed: Cy, 1 copy\nid: d;Ann, 2>Ann, 3")
    listed = """
        changed Ave verum (borrowed): Ann from 2 to 3
        changed Zadok (borrowed): Cy from 0 to 1

      """
    ann = edit_as("ann", "", "s\n")
    expect ann.stderr.contains(" ago.\n{listed}") and ann.stderr.ends_with("Saved.\n{listed}")
  })
}

test "every list of changes has each changed loan, however much else has changed" with scenarios {
  with_choir("{new_piece}\n".repeat(12) + namesakes, () => {
    (change, line) = each(
      ("id: e>borrowed: Cy, 1\nborrowed: cy, 2\nid: e", "AVE VERUM (borrowed): Cy from 0 to 3"),
      ("{respell_ann}", "Ave verum (borrowed): Ann from 2 to 0; Anne from 0 to 2"),
      ("Ann, 2 copies>Ann 2 copies", "Ave verum (borrowed): Ann from 2 to 0"),
      ("id: e>id: e\n\ntitle: Gloria\nborrowed: Cy, 4", "added Gloria: Cy from 0 to 4"),
      ("drop Mozart", "deleted Ave verum: Ben from 2 to 0"),
    )
    (others, is_readable) =
      each(("Hayden>Haydn", true), ("drop Hayden", true), ("id: d>x\nid: d", false))
    ann_is_interrupted("{change};{others}")

    ann = edit_as("ann", "wait 60", "s\ns\n")
    lists = 1 + ann.stderr.count("Saved.") + ann.stderr.count("deletes most of the pieces")
    expect ann.stderr.count("{line}\n") == lists and (lists > 1) == is_readable
    expect ann.stderr.count(" more\n") == if is_readable { lists } else { 0 }
  })
}

test "a draft with a half-typed line is offered with its other changes, and can't be saved"
    with scenarios {
  with_choir(four_pieces, () => {
    ann_is_interrupted("Bird>Byrd;{add_gloria};id: b>compo\nid: b")
    mistake = "expected `field: value`. For a remark, write `note: ...`."
    expect listed_in_offer()
      == ["Line 12 of the draft: {mistake}", "changed Ave verum (composer)", "added Gloria"]

    ann = edit_as("ann", "", "s\n")
    expect ann.exit_code == 1 and ann.stderr.contains("Line 12 of your draft: {mistake}")
    expect shared() == four_pieces
  })
}

test "a draft of disagreements is offered with what's disputed, and its other changes"
    with scenarios {
  with_choir(four_pieces, () => {
    _ = ann_puts_off_a_disagreement(add_gloria)
    expect listed_in_offer()[1..] == ["still disputed: Ave verum", "added Gloria"]
  })
}

test "however a line is spoiled, the other changes are listed, and only real deletions"
    with scenarios {
  with_choir(four_pieces, () => {
    ann_is_interrupted("")
    text = "title: Gloria\n\n{ave}\n{locus}\n{lamb}"
    var lines = text.lines().map(line => copy line.bytes)

    // These are the lines of Locus iste, and the blank ones around it.
    at = each(5..=9)
    (kept, ending) = (each(0..=lines[at].size), each("".bytes, "?".bytes, "\n".bytes, [u8(0xe9)]))
    lines[at] = concat([lines[at][..kept], ending])
    spoiled = lines.join("\n".bytes)
    is_readable = (records.parse(spoiled, "").size >= 0) catch _ { false }
    if is_readable { return }

    write_draft(anns_drafts()[0], spoiled)
    listed = listed_in_offer()
    expect listed[0].starts_with("Line ") and listed.has("added Gloria")

    // A scrap on its own, with neither a title nor an id, could be what's left of any piece.
    is_scrap = at == 6 and 1 <= kept <= "title: ".size and ending == "\n".bytes
    expect listed.filter(item => item.contains("deleted") or item.contains("Zadok")) == [
      if is_scrap {
        "can't find Zadok, which may be in an unreadable part"
      } else {
        "deleted Zadok"
      },
    ]
  })
}

test "a piece that may be in the unreadable part isn't called deleted" with scenarios {
  with_choir(four_pieces, () => {
    ann_is_interrupted("\n{locus}>{each("\ntitle: Os\nid b\n", "\ntitl\n", "title Locus\nid b\n")}")
    expect listed_in_offer()[1..] == ["can't find Locus iste, which may be in an unreadable part"]
  })
}

test "every change beside a mistake is listed, however many there are" with scenarios {
  with_choir("{locus}\n" + "{new_piece}\n".repeat(25), () => {
    ann_is_interrupted("Hayden>Haydn;Bruckner>Bruckner\ncompo")
    expect listed_in_offer()[1..] == List.filled(25, "changed Mass (composer)")
  })
}

test "each kind of disagreement is named until it's settled, and hides no deletion" with scenarios {
  with_choir(four_pieces, () => {
    (anns, bens, title) = each(
      ("Bruckner>A. Bruckner", "Bruckner>Anton", "Locus iste"),
      ("Locus>Os", "Locus>Hic", "Os iste / Hic iste"),
      ("Bruckner>A. Bruckner", "drop Locus", "Locus iste"),
      ("drop Locus", "Bruckner>Anton", "Locus iste"),
    )
    _ = ann_edits("Bird>Byrd;drop Zadok;{anns};wait 600", "", () => ben_saves("Bird>W;{bens}"))
    rest = ["still disputed: {title}", "deleted Zadok"]
    listed = listed_in_offer()
    expect listed[1] == "still disputed: Ave verum" and listed[2..] == rest

    for name in anns_drafts() {
      both = "{records.mine_marker}\ncomposer: Byrd\n=======\ncomposer: W\n{records.theirs_marker}"
      write_draft(name, read_draft(name).replace(both, "composer: W"))
    }

    expect listed_in_offer()[1..] == rest
  })
}
