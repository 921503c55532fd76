// Offers back the drafts that earlier runs left unfinished.
import io
import ./attempts
import ./changes
import ./dialog { Answer, ask, say }
import ./drafts { Draft }
import ./records
import ./session { Ending, Session, Step }
import ./shared_file

// A finished draft is kept this long, in case an editor still has it open.
const finished_draft_life = 24h * 30

// Returns none if the librarian took up no draft, and so wants a new one.
pub fn offer_drafts(editing: Session) -> Ending? {
  name_work_beside_drafts(editing.home)
  var ending: Ending? = none
  for name in names_in_turn(editing.home) {
    // One damaged draft mustn't keep the librarian from working.
    TakenUp { draft, step } = (attend_to(editing, name) catch e {
      say("Skipped the draft in {editing.home}/{name}: {e}")
      none
    }) else continue

    if editing.run(draft, step) is :kept_for_later { return :kept_for_later }
    ending = :finished
  }

  ending
}

// Drafts that wait come last, since this run may settle what they're waiting for.
fn names_in_turn(home: Path) -> List<Text> {
  var ready = List<Text>(), waiting = List<Text>()
  for name in io.list_names(home) {
    // A damaged draft is reported when its turn comes.
    waits = (drafts.open_unless_busy(home, name) is some(draft) and draft.is_waiting()) catch _ {
      false
    }

    if waits { waiting.push(name) } else { ready.push(name) }
  }

  ready + waiting
}

// A draft that the librarian has taken up, and what to do with it first.
data TakenUp { draft: Draft, step: Step }

// Clears away, mentions or offers one draft.
fn attend_to(editing: Session, name: Str) -> TakenUp? {
  // A draft that has work in it is only removed if the librarian says so.
  claim before Draft.remove(_) {
    last Draft.may_have_work returned false or last ask returned :discard
  }

  // After that answer, it was still found to have the text whose changes were listed.
  claim before Draft.remove(_) {
    every list_changes(_, listed) returned _ {
      after ask(_) returned _ { Draft.read returned listed }
    }
  }

  // A draft that waits behind disagreements isn't removed, marked as done with or taken up.
  claim before Draft.remove(_) { last Draft.is_waiting returned false }
  claim before Draft.hand_in(_, _, _) { last Draft.is_waiting returned false }
  claim if succeeds and result is not none { last Draft.is_waiting returned false }

  // Another file's draft is only taken up or marked as done with once it has become this file's.
  // For that, the librarian has to be shown both paths, and choose to edit or save it.
  claim before Draft.hand_in(_, _, _) { was_own(editing) or Draft.move_to returned _ }
  claim if succeeds and result is not none { was_own(editing) or Draft.move_to returned _ }
  claim before Draft.move_to(_, to) {
    to == editing.source
      and last ask returned :reopen | :save
      and any say_file_is_gone(old_path, new_path, _) returned _ {
        new_path == to and any Draft.source(_) returned found { found == old_path }
      }
  }

  draft = try drafts.open_unless_busy(editing.home, name)
  is_waiting = draft.is_waiting()
  if not draft.may_have_work() {
    if not is_waiting and draft.age() > finished_draft_life { draft.remove() }
    return none
  }

  source = draft.source()
  match origin_of(source, editing) {
    :other_file => {
      say("You also have an unfinished draft of {source}, at {draft.path()}")
      none
    }
    _ if is_waiting => {
      say("What you saved in {draft.path()} waits until its disagreements are saved or discarded.")
      none
    }
    :this_file => offer_own(editing, draft)
    :gone_file => offer_to_adopt(editing, draft, source)
  }
}

// The file that a draft began from.
type Origin = this_file | gone_file | other_file

fn origin_of(source: Str, editing: Session) -> Origin {
  if source == editing.source { return :this_file }
  if shared_file.is_gone(source, editing.file) { :gone_file } else { :other_file }
}

fn offer_own(editing: Session, take draft: Draft) -> TakenUp? {
  work = try find_work(draft, "this file")
  attempts.conclude(editing, draft)
  if work.rescued.is_empty() and attempts.finish_if_shared(editing, draft, work.text) {
    return none
  }

  say("You have an unfinished draft of this file, from {ago(draft.age())}.")
  ask_about(draft, work, [:reopen, :save, :discard])
}

// Offers a draft whose file is gone. If it's taken up, it becomes this file's.
fn offer_to_adopt(editing: Session, take draft: Draft, source: Str) -> TakenUp? {
  work = try find_work(draft, source)
  _ = editing.read_shared()  // A draft would be stranded with a file that isn't a repertoire.

  say_file_is_gone(source, editing.source, draft.age())
  adopted = try ask_about(draft, work, [:later, :reopen, :save, :discard])
  adopted.draft.move_to(editing.source)
  attempts.conclude(editing, adopted.draft)
  adopted
}

// The text of a draft's copy, and what an interrupted editor left beside it.
type Work { text: List<u8>, rescued: List<Path> }

// If the copy is missing, this tells the librarian, and returns none.
fn find_work(draft: Draft, file_name: Str) -> Work? {
  rescued = draft.rescue_files()
  text = draft.read() catch io.Error { reason: :missing, .. } {
    // The editor moved the copy aside, and there's no telling which of its files that is.
    say("Your editor was interrupted while it saved a draft of {file_name}. It left:")
    dialog.list(rescued.map(file => "{file}"))
    say("To have that work offered back, put it in {draft.path()}")
    return none
  }

  Work { text, rescued }
}

// Returns none if the draft is discarded, or kept for later.
fn ask_about(take draft: Draft, work: Work, answers: [Answer]) -> TakenUp? {
  list_changes(draft, work.text)
  for file in work.rescued {
    say("  Your editor may have rescued unsaved typing in {file}")
  }

  match ask(answers) {
    :reopen => TakenUp { draft, step: :reopen }
    :save => TakenUp { draft, step: :save }
    :discard => {
      discard(draft, work.text)
      none
    }
    else => none
  }
}

fn discard(take draft: Draft, listed: [u8]) {
  if draft.read() == listed { return draft.remove() }
  say("Your editor has saved that draft again, so it's kept, and will be offered next time.")
}

spec fn was_own(editing: Session) -> Bool {
  any Draft.source(_) returned source { source == editing.source }
}

fn say_file_is_gone(old_path: Str, new_path: Str, age: Duration) {
  say("You have an unfinished draft from {ago(age)}. Its file is gone.")
  say("  It began from {old_path}")
  say("  Editing or saving it makes it a draft of {new_path}")
  say("Its changes:")
}

// Gives the path of each file that was saved beside any draft.
fn name_work_beside_drafts(home: Path) {
  for name in io.list_names(home) {
    // A damaged draft is reported when its turn comes.
    dialog.say_work_is_kept(drafts.saved_beside(home, name) catch _ { continue })
  }
}

// Says where the unfinished drafts of a file that can't be opened are.
pub fn name_drafts_of(file: Path, home: Path) {
  name_work_beside_drafts(home)
  place = shared_file.destination(file.display())
  for name in io.list_names(home) {
    {
      draft = drafts.open_unless_busy(home, name) else continue
      if draft.may_have_work() and shared_file.destination(draft.source()) == place {
        say("You have an unfinished draft of {draft.source()}, at {draft.path()}")
      }
    } catch e {
      say("Skipped the draft in {home}/{name}: {e}")
    }
  }
}

fn list_changes(draft: Draft, text: [u8]) {
  base = draft.base_pieces()
  mine = draft.pieces_in(text) catch records.Unreadable(mistake) {
    say("  {mistake.in_file("the draft")}")
    (readable, fragments) = draft.salvage(text)
    for line in changes.describe_partly(base, readable, fragments) { say("  {line}") }
    return
  }

  dialog.list_changes(base, mine)
}

fn ago(age: Duration) -> Text {
  minutes = age.seconds() / 60
  if minutes < 2 { return "a moment ago" }
  if minutes < 120 { return "{minutes} minutes ago" }
  if minutes < 48 * 60 { "{minutes / 60} hours ago" } else { "{minutes / (24 * 60)} days ago" }
}

expect [0s, 5m, 3h, 72h].map(ago) == ["a moment ago", "5 minutes ago", "3 hours ago", "3 days ago"]
