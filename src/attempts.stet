// Judges whether a draft's changes are in the shared file already. They may be if a save failed or
// was interrupted, or if someone else made the same ones.
import ./changes
import ./doubts
import ./drafts { Draft }
import ./losses
import ./merge
import ./records { Pieces }
import ./session { Session }
import ./shared_file

// If the draft's last save got through after all, later changes have to be measured from its text,
// or an undo would look like no change at all.
pub fn conclude(editing: Session, draft: Draft) {
  claim before Draft.hand_in(_, handed, _) {
    (any Draft.attempt(_) returned some(tried) { tried == handed })
      and (Draft.was_carried_on returned true or was_found_shared(editing, handed))
  }

  text = draft.attempt() else return
  if draft.was_carried_on() { return draft.hand_in(text, draft.pieces_in(text)) }
  match standing(editing, draft, text) {
    :unshared => draft.forget_attempt()

    // There's no telling whether it got through. It's left open, so that the next save asks, unless
    // there's an undo to lose by that.
    :seems_shared if not is_taken_back(draft, text) => {}
    else => finish(editing, draft, text)
  }
}

// Whether the copy has since lost any change that this earlier text of it made.
fn is_taken_back(draft: Draft, earlier: [u8]) -> Bool {
  now = draft.pieces_in(draft.read()) catch records.Unreadable(_) { return false }
  not has_all_changes(draft.base_pieces(), draft.pieces_in(earlier), now)
}

// Returns whether the shared file has all the changes in this text of the draft for certain.
pub fn finish_if_shared(editing: Session, draft: Draft, text: [u8]) -> Bool {
  // The text that's marked as done with is the one that was found in the shared file.
  claim before Draft.hand_in(_, handed, _) {
    was_found_shared(editing, handed) and standing(text: handed) returned :shared
  }

  if standing(editing, draft, text) is not :shared { return false }
  finish(editing, draft, text)
  true
}

fn finish(editing: Session, draft: Draft, text: [u8]) {
  shared_file.sync(editing.file)
  draft.hand_in(text, draft.pieces_in(text))
}

spec fn was_found_shared(editing: Session, handed: [u8]) -> Bool {
  standing(text: handed) returned :shared | :seems_shared
    and shared_file.sync(editing.file) returned _
}

// Whether the shared file has a draft's changes. It only `seems_shared` if saving the draft would
// still be a question, as when the loan that it deletes may only have been respelled there, or the
// piece that it deletes has gone with most of the others.
type Standing = shared | seems_shared | unshared

fn standing(editing: Session, draft: Draft, text: [u8]) -> Standing {
  // The draft can be read, the shared file has every change in it, and saving it wouldn't so much
  // as move a line there.
  claim if succeeds and result is not :unshared {
    last Draft.pieces_in(draft, text) returned mine
      and last Draft.base_pieces(draft) returned base
      and last shared_file.read(editing.file) returned theirs
      and merge.keeps_all_changes(base, mine, theirs, theirs)
      and merge.merge(base, mine, theirs, :mine) is some(merged)
      and changes.is_unchanged(theirs, merged)
  }

  base = draft.base_pieces()
  mine = draft.pieces_in(text) catch records.Unreadable(_) { return :unshared }
  theirs = editing.read_shared()
  if not has_all_changes(base, mine, theirs) { return :unshared }
  is_whole = losses.missing_if_cut_short(base, mine, theirs) is none
  if is_whole and doubts.find(base, mine, theirs).are_none() { :shared } else { :seems_shared }
}

// Whether saving `mine` would leave `other` as it is.
fn has_all_changes(base: Pieces, mine: Pieces, other: Pieces) -> Bool {
  merge.merge(base, mine, other, :mine) is some(merged) and changes.are_none(other, merged)
}
