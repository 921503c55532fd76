// Takes one draft from the editor to the shared file, asking the librarian where it has to.
import error
import io
import system
import ./attempts
import ./changes
import ./dialog { Answer, ask, say }
import ./disputes
import ./drafts { Draft }
import ./editor
import ./order { Side }
import ./records { Pieces, advice_mark }
import ./shared_file { Answers, OrderChoice, Proposal, Question }
import ./losses

// `file` is a full path with no link in it, and `source` is its text. That ties a draft to the file
// however it was named.
pub data Session { file: Path, source: Text, home: Path }

pub type Ending = finished | kept_for_later

pub type Step = reopen | save | stop(Ending)

const advice = """
  {advice_mark} This is your private copy. Save it and close the editor to share your changes.
  {advice_mark} A piece is a few "field: value" lines, one of them its title. A blank line ends it.
  {advice_mark} Leave each id with its piece. A new piece needs none.
  {advice_mark} Lines that begin like this one are thrown away.
  """

const dispute_advice = """
  {advice_mark} Someone else saved while you were editing. This copy has their changes and yours.
  {advice_mark} Search for <<< to find each disagreement, and keep the lines that you want.
  {advice_mark} Remove the <<<, === and >>> lines. Then save and close the editor.
  """

pub fn Session.read_shared(self) -> Pieces {
  shared_file.read(@file) catch records.Unreadable(damage) { fail @damaged(damage) }
}

fn Session.write_ids(self) {
  shared_file.write_ids(@file) catch records.Unreadable(damage) { fail @damaged(damage) }
}

fn Session.damaged(self, damage: records.Unreadable) -> error.Error {
  error.other("{system.unquoted_line(damage.in_file(@source))}")
}

pub fn Session.new_draft(self) -> Draft {
  // If its base had anything that the copy lacked, saving the draft would undo that.
  claim before drafts.create(_, source, base, first_text, _) {
    source == @source and base == first_text
  }

  @write_ids()
  text = "{advice}\n\n{records.render(@read_shared())}"
  drafts.create(@home, @source, text, text)
}

pub fn Session.run(self, take first_draft: Draft, first_step: Step) -> Ending {
  var draft = first_draft, step = first_step
  loop {
    match step {
      :reopen => step = open_editor(draft)
      :save => {
        attempts.conclude(self, draft) catch _ {}  // The save will say what's wrong.
        step = @save(edit draft)
        attempts.conclude(self, draft) catch _ {}  // The save has said what's wrong.
      }
      :stop(ending) => {
        if ending is :kept_for_later {
          draft.sync()
          say("What's saved in your draft will be offered back next time. It's at {draft.path()}")
        }

        return ending
      }
    }
  }
}

fn next_step(offered: [Answer]) -> Step {
  match ask(offered) {
    :reopen => :reopen
    :save => :save
    else => :stop(:kept_for_later)
  }
}

// An editor that comes back this soon with nothing changed has probably passed the file to a window
// that's still open. If one takes longer to do that, the next run finds what it saved.
const detached_editor_time = 3s

fn open_editor(draft: Draft) -> Step {
  // What the editor saved is on the disk before anything waits, whether for an answer or the lock.
  claim before ask(_) { is_synced_since_editing(draft) }
  claim if succeeds { is_synced_since_editing(draft) }

  before = draft.read()
  began = Clock.monotonic()
  outcome = editor.run(draft.path())
  was_quick = Clock.monotonic() - began < detached_editor_time
  named = name_new_work_beside(draft, except: [])
  draft.put_back()
  draft.sync()

  if outcome is some(trouble) {
    if not draft.may_have_work() { fail error.other("{system.unquoted_line(trouble)}") }

    // The librarian may have meant to give up, as with vim's :cq, or only have mistyped a command.
    say(trouble)
    return next_step([:reopen, :save])
  }

  if was_quick and draft.read() == before {
    say(
      "Your editor returned at once. If it's open in another window, save there before you go on."
    )
    step = next_step([:save, :reopen])
    _ = name_new_work_beside(draft, except: named)
    return step
  }

  :save
}

// Returns the paths that it gave. Failing to look holds up no save.
fn name_new_work_beside(draft: Draft, except: [Text]) -> List<Text> {
  paths = draft.saved_beside() catch e {
    say("Couldn't look for files beside your draft. {e.unquoted()}.")
    return []
  }

  dialog.say_work_is_kept(paths.filter(path => not except.has(path)))
  paths
}

spec fn is_synced_since_editing(draft: Draft) -> Bool {
  after editor.run(_) returned _ { io.sync(draft.path()) returned _ }
}

// If there's a disagreement, `draft` is replaced by one that shows it.
fn Session.save(self, edit draft: Draft) -> Step {
  // An open window may save again at any moment, so every step has to be about one reading.
  claim Draft.read.calls.size <= 1
  claim before Draft.read(opened) { opened.name == (old draft).name }
  claim before Draft.base_pieces(opened) { opened.name == (old draft).name }
  claim before shared_file.save(file, proposal) {
    file == @file and was_read(proposal.base, proposal.mine)
  }

  // If the run ends before the hand-in, the next one can tell what may have been shared.
  claim before shared_file.save(_) {
    any Draft.note_attempt(_, noted, _) returned _ { Draft.read returned noted }
  }

  // A piece with loans is only deleted if the librarian confirms it.
  claim before shared_file.save(proposal: proposal) {
    confirm_deletions(proposal.base, proposal.mine) returned :save
  }

  // A choice of order is the librarian's own answer, and is tied to the order that was shown.
  claim before shared_file.save(answers: given) { given.order is none or was_chosen(given.order) }

  // Pieces are only excused for being missing by the librarian's answer about those very ones.
  claim before shared_file.save(answers: given) {
    given.excused.is_empty() or was_excused(given.excused)
  }

  // The disagreements are between this draft and what the refused save read under the lock. Those
  // same pieces are the new draft's base, or it would undo a save that has landed since.
  claim before drafts.create(_, source, new_base, new_text, origin) {
    source == @source
      and origin?.name == (old draft).name
      and any shared_file.save(_, refused) failed Question.disagreement(side, theirs) {
        new_base == records.render(theirs)
          and new_text
            == dispute_text(disputes.mark(refused.base, refused.mine, theirs, side, refused.unsure))
      }
  }

  // Only the text that was read is marked as done with, and not until its changes are in the shared
  // file or in a new draft.
  claim before Draft.hand_in(done, handed, _) {
    done.name == (old draft).name
      and Draft.read returned handed
      and (shared_file.save returned _
        or drafts.create returned _
        or any changes.are_none(base, mine) returned true { was_read(base, mine) })
  }

  claim if succeeds and result is :stop(:finished) { Draft.hand_in returned _ }
  claim if succeeds {
    every drafts.create(_, _, _, _, _) returned created { draft.name == created.name }
  }

  text = draft.read()
  base = draft.base_pieces()
  mine = draft.pieces_in(text) catch records.Unreadable(mistake) {
    say(mistake.in_file("your draft"))
    return next_step([:reopen])
  }

  if changes.are_none(base, mine) {
    draft.hand_in(text, mine)
    say("No changes to save.")
    return :stop(:finished)
  }

  step = confirm_deletions(base, mine)
  if step is not :save { return step }

  unsure = draft.unsure_pieces(base, mine)
  proposal = Proposal { base, mine, unsure }
  draft.note_attempt(text, proposal.mine)
  match @ask_until_saved(proposal, draft) {
    :saved(warnings) => {
      say("Saved.")
      dialog.list_changes(proposal.base, proposal.mine)
      for line in warnings { say("Warning: {line}") }
      draft.hand_in(text, proposal.mine)
      :stop(:finished)
    }
    :disputed(side, theirs) => {
      successor = @draft_of_disputes(draft, proposal, theirs, side)
      draft.hand_in(text, proposal.mine)
      draft = successor
      next_step([:reopen])
    }
    :put_off => :stop(:kept_for_later)
    :failed(why) => {
      say("Couldn't save. {why}")
      next_step([:save, :reopen])
    }
  }
}

// How a save ends. `theirs` is what the shared file had when it was refused.
type Outcome = saved(warnings: List<Text>) | disputed(Side, theirs: Pieces) | put_off | failed(Text)

// Tries the save again after each question that can be answered without the editor.
fn Session.ask_until_saved(self, proposal: Proposal, draft: Draft) -> Outcome {
  var answers = Answers {}
  loop {
    // Each answer is the librarian's own.
    invariant answers.order is none or was_chosen(answers.order)
    invariant answers.excused.is_empty() or was_excused(answers.excused)

    warnings = shared_file.save(@file, proposal, answers) catch e {
      match e {
        Question(:missing_pieces(ids)) => {
          if not confirm_missing(ids, proposal.base, draft) { return :put_off }
          answers.excused = ids
        }
        Question(:order(clash, theirs)) => {
          side = ask_order(clash, proposal.mine, theirs) else return :put_off
          answers.order = OrderChoice { side, their_order: theirs.keys() }
        }
        Question(:disagreement(side, theirs)) => return :disputed(side, theirs)
        records.Unreadable(damage) => return :failed(damage.in_file(@source))
        io.Error(cause) => return :failed("{cause.unquoted()}.")
      }

      continue
    }

    return :saved(warnings)
  }
}

fn confirm_deletions(base: Pieces, mine: Pieces) -> Step {
  claim if result is :save {
    losses.keeps_lent_pieces(base, mine) or last ask returned :save
  }

  is_cut_short = losses.looks_cut_short(base, mine)
  if is_cut_short {
    say("Your draft deletes most of the pieces. Is that what you meant?")
    dialog.list_changes(base, mine)
  }

  lent = losses.deleted_loans(base, mine)
  if not lent.is_empty() {
    say("Your draft deletes music that singers still have copies of. Is that what you meant?")
    for line in lent { say("  {line}") }
  }

  if is_cut_short or not lent.is_empty() { next_step([:reopen, :save]) } else { :save }
}

fn confirm_missing(missing: List<Text>, base: Pieces, draft: Draft) -> Bool {
  claim if result { last ask returned :save }

  say(
    "The shared file may have been emptied or cut short: {missing.size} of {base.size} pieces are missing."
  )
  say("Your draft still has them. It's at {draft.path()}")
  say("Saving it now won't put them back.")
  ask([:later, :save]) is :save
}

spec fn was_excused(ids: List<Text>) -> Bool {
  any confirm_missing(missing, _, _) returned true { missing == ids }
}

// Whether these are the pieces of the draft's base and of the text that was read from it.
spec fn was_read(base: Pieces, mine: Pieces) -> Bool {
  (any Draft.base_pieces(_) returned pieces { identical(pieces, base) })
    and any Draft.read(draft) returned text {
      any Draft.pieces_in(reader, parsed) returned pieces {
        reader.name == draft.name and parsed == text and identical(pieces, mine)
      }
    }
}

spec fn was_chosen(choice: OrderChoice?) -> Bool {
  any ask_order(_, _, shown) returned answer {
    choice is some(chosen) and answer == chosen.side and chosen.their_order == shown.keys()
  }
}

fn ask_order(clash: order.Clash, mine: Pieces, theirs: Pieces) -> Side? {
  say("You and someone else each put the pieces in a different order. The first difference:")
  say("  yours has  {mine[clash.mine]["title"]}")
  say("  theirs has {theirs[clash.theirs]["title"]}")
  say("Whose order should the file have? Your other changes are merged either way.")
  match ask([:mine, :theirs]) {
    :mine => :mine
    :theirs => :theirs
    else => none
  }
}

// The new draft is measured from `theirs`, so it's merged again if someone saves once more.
fn Session.draft_of_disputes(
  self,
  origin: Draft,
  proposal: Proposal,
  theirs: Pieces,
  preferred: Side,
) -> Draft {
  marked = disputes.mark(proposal.base, proposal.mine, theirs, preferred, proposal.unsure)
  @write_ids()
  draft = drafts.create(@home, @source, records.render(theirs), dispute_text(marked), origin)
  say("Nothing is saved yet. Someone else's save disagrees with yours about:")
  dialog.list(marked.titles)
  say("Both versions are in your draft, at the lines that begin with <<<.")
  draft
}

fn dispute_text(marked: disputes.Marked) -> Text { "{dispute_advice}\n\n{marked.text}" }
