// The repertoire file that the librarians share.
import file_details
import io
import system
import ./doubts
import ./lending { Pick, Request }
import ./loans
import ./merge
import ./order { Side }
import ./records { Fields, Pieces }
import ./losses

// A save holds the lock for a moment, so a wait this long means that its holder is stuck.
const lock_wait = 30s

// Every librarian has to give the same ids to pieces that were typed straight into the file.
const salt = ""

// What a draft asks to have saved: the changes from `base` to `mine`. `unsure` is as for
// `doubts.find`.
pub data Proposal { base: Pieces, mine: Pieces, unsure: Pieces = Pieces() }

// What a save has to ask the librarian. `theirs` is what the shared file has now.
pub type Question =
  | missing_pieces(ids: List<Text>)
  | order(order.Clash, theirs: Pieces)
  | disagreement(Side, theirs: Pieces)

// What the librarian has answered so far. `excused` has the ids of any missing pieces that they've
// chosen to save without.
pub data Answers { order: OrderChoice? = none, excused: List<Text> = [] }

// A choice between two orders only stands while the shared file has the order that was shown.
pub data OrderChoice { side: Side, their_order: List<Text> }

// Writing the file failed, perhaps after it had been replaced.
pub data Unconfirmed { cause: io.Error }

// Starts an empty repertoire, unless the file is already there.
pub fn create(path: Path) {
  claim never uses files except [io.save_new]

  io.save_new(path, "", wait: lock_wait) catch io.Error { reason: :exists, .. } {}
}

// The file's full path with no link in it, which stays that file's wherever a link is pointed.
pub fn locate(given: Path) -> Path { system.any_path(io.real_path(given)) }

// Where a path leads, even if the file or a folder on the way to it is missing.
pub fn destination(text: Str) -> Text {
  path = system.any_path(text)
  io.real_path(path) catch io.Error { reason: :missing, .. } {
    name = path.name() else fail io.error(path, :missing)
    folder = destination(path.parent()?.display() else ".")
    is_link = io.exists(path)
    if not is_link {
      return "{folder.trim_suffix("/")}/{system.decode_file_name(name.bytes)}"
    }

    target = system.decode_file_name(file_details.link_target(path))
    destination(if target.starts_with("/") { target } else { "{folder}/{target}" })
  }
}

// Whether a file has left `old_path`, which isn't `opened`'s. A link from there to `opened` counts,
// or a draft of it could never be offered. A place that can't be looked at doesn't.
pub fn is_gone(old_path: Str, opened: Path) -> Bool {
  path = system.any_path(old_path)
  (io.stat(path)?.kind != :file or io.real_path(path) == opened.display()) catch _ { false }
}

pub fn read(path: Path) -> Pieces { records.parse(read_bytes(path), salt) }

// What the file had at one moment, for the librarian to pick from.
pub data Snapshot { contents: List<u8>, pieces: Pieces }

pub fn snapshot(path: Path) -> Snapshot {
  contents = read_bytes(path)
  pieces = records.parse(contents, salt)
  Snapshot { contents, pieces }
}

pub fn Snapshot.pick(self, id: Str) -> Pick {
  Pick { id, heirs: records.heirs(@contents, salt, @pieces, id) }
}

// A device or a pipe is refused, since it could never be replaced.
fn read_bytes(path: Path) -> List<u8> { file_details.open_regular_file(path).read_all() }

// Writes down the ids of any pieces that were typed straight into the file. Until then their ids
// depend on their contents, and a draft would take an edit there for a deletion and a new piece.
pub fn write_ids(path: Path) {
  claim never uses files except [files.read, io.update]

  if records.has_all_ids(read_bytes(path)) { return }
  io.update(path, wait: lock_wait, contents => {
    // The file has the same pieces afterward.
    claim if succeeds {
      contents is some(found)
        and records.parse(found, salt) returns current
        and result == records.render(current).bytes
    }

    records.render(records.parse(contents else fail io.error(path, :missing), salt)).into_bytes()
  })
}

// Makes what the file has now survive a power cut. A save that was interrupted may have replaced it
// without getting that far. An update that changes nothing only syncs, and it follows a link.
pub fn sync(path: Path) {
  claim if succeeds {
    any io.update(updated, _, _, _) returned _ { updated == path }
  }

  io.update(path, wait: lock_wait, contents => {
    claim if succeeds { contents is some(found) and result == found }

    copy contents else fail io.error(path, :missing)
  })
}

// Merges the proposal into the file, and replaces it atomically. The lock is only held during this
// call, which never waits for an editor or an answer. `path` has to come from `locate`. Returns a
// warning for each piece that this leaves further over its limit.
pub fn save(path: Path, proposal: Proposal, answers: Answers = Answers {}) -> List<Text> {
  claim never uses programs
  claim never uses Stdin

  // The file is only read or written through this one update, and a save succeeds only if that did.
  claim never uses files except [io.update, io.real_path]
  claim before io.update(updated, _, wait, _) {
    updated == path and wait == 30s and not io.update called
  }

  claim if succeeds { io.update returned _ }

  var warnings = List<Text>()
  io.update(path, wait: lock_wait, contents => {
    // What's written is the merge of this draft with what was read under the lock.
    claim if succeeds {
      contents is some(found)
        and records.parse(found, salt) returns current
        and any records.render(merged) returned text {
          result == text.bytes and is_merge(proposal, current, answers, merged)
        }
        and is_whole_enough(proposal, current, answers)
    }

    // Nothing is written through a link that has taken the place of the file, or of its folder.
    claim if succeeds { was_found_in_place(path) }

    // A readable file is otherwise only refused with a question, which holds what was read.
    claim if fails and contents is some(found) and records.parse(found, salt) returns current {
      (fails Question(question) and is_real(question, proposal, current, answers))
        or (io.real_path(path) called and not was_found_in_place(path))
    }

    theirs = read_locked(path, contents)
    merged = combine(proposal, theirs, answers)
    warnings = loans.warnings(theirs, merged)
    records.render(merged).into_bytes()
  })

  warnings
}

// Lends or takes back copies, going by what the file has under the lock, and returns the piece as
// it was saved. `path` has to come from `locate`.
pub fn record(path: Path, request: Request, pick: Pick?) -> Fields {
  claim never uses Stdin
  claim never uses files except [io.update, io.real_path]
  claim before io.update(updated, _, wait, _) {
    updated == path and wait == 30s and not io.update called
  }

  claim if succeeds { io.update returned _ }

  var saved: Fields? = none
  io.update(path, wait: lock_wait, contents => {
    // What's written is what was read under the lock, with this one change.
    claim if succeeds {
      contents is some(found)
        and records.parse(found, salt) returns current
        and any records.render(written) returned text {
          result == text.bytes and any lending.find(searched, wanted, picked) returned id {
            identical(searched, current)
              and wanted == request
              and picked == pick
              and is_recorded(current, id, request.name, request.change, written)
          }
        }
    }

    claim if succeeds { was_found_in_place(path) }

    var pieces = read_locked(path, contents)
    id = lending.find(pieces, request, pick)
    piece = lending.changed(pieces[id], request.name, request.change)
    pieces[id] = piece
    saved = piece
    records.render(pieces).into_bytes()
  }) catch io.Error(cause) {
    if saved is none { fail cause }
    fail Unconfirmed { cause }
  }

  saved else panic("an update only succeeds after its function has")
}

spec fn is_recorded(
  current: Pieces,
  id: Text,
  name: loans.Name,
  change: lending.Change,
  written: Pieces,
) -> Bool {
  current.get(id) is some(was)
    and lending.changed(was, name, change) returns now
    and written.get(id) == now
    and every other: Text { other == id or written.get(other) == current.get(other) }
}

// The pieces in the `contents` that an update of `path` was given.
fn read_locked(path: Path, contents: [u8]?) -> Pieces {
  if io.real_path(path) != path.display() { fail io.error(path, :link) }

  // A missing file isn't an empty one. It may have been moved, or its disk may be unmounted.
  records.parse(contents else fail io.error(path, :missing), salt)
}

spec fn was_found_in_place(path: Path) -> Bool {
  any io.real_path(asked) returned real { asked == path and real == path.display() }
}

// Fails with the first question that the librarian has yet to answer.
fn combine(proposal: Proposal, theirs: Pieces, answers: Answers) -> Pieces {
  Proposal { base, mine, unsure } = proposal
  if losses.missing_if_cut_short(base, mine, theirs) is some(missing)
      and not Set.of(answers.excused).has_all(Set.of(missing)) {
    fail Question.missing_pieces(missing)
  }

  var side: Side = :mine
  if order.find_clash(base.keys(), mine.keys(), theirs.keys()) is some(clash) {
    chosen = answers.order else fail Question.order(clash, theirs)
    if chosen.their_order != theirs.keys() { fail Question.order(clash, theirs) }
    side = chosen.side
  }

  if not doubts.find(base, mine, theirs, unsure).are_none() {
    fail Question.disagreement(side, theirs)
  }

  merge.merge(base, mine, theirs, side) else fail Question.disagreement(side, theirs)
}

// The side whose order the file gets, or none if the librarian has yet to be asked about `theirs`.
spec fn side_for(proposal: Proposal, theirs: Pieces, answers: Answers) -> Side? {
  Proposal { base, mine, .. } = proposal
  if order.find_clash(base.keys(), mine.keys(), theirs.keys()) is none { return :mine }
  chosen = try answers.order
  if chosen.their_order == theirs.keys() { chosen.side } else { none }
}

spec fn is_merge(proposal: Proposal, theirs: Pieces, answers: Answers, merged: Pieces) -> Bool {
  Proposal { base, mine, unsure } = proposal
  side_for(proposal, theirs, answers) is some(side)
    and identical(merge.merge(base, mine, theirs, side), merged)
    and merge.keeps_all_changes(base, mine, theirs, merged)
    and not merge.has_disagreement(base, mine, theirs)
    and doubts.find(base, mine, theirs, unsure).are_none()
    and doubts.hides_no_loan(base, mine, theirs)
    and (records.have_titles(merged) or not records.have_titles(mine))
}

// The file has most of the draft's pieces, or the librarian has excused every one that it lacks.
spec fn is_whole_enough(proposal: Proposal, theirs: Pieces, answers: Answers) -> Bool {
  Proposal { base, mine, .. } = proposal
  not losses.lacks_most(base, mine, theirs) or every id: Text {
    if base.has(id) and mine.has(id) { theirs.has(id) or answers.excused.has(id) }
  }
}

spec fn is_real(question: Question, proposal: Proposal, theirs: Pieces, answers: Answers) -> Bool {
  Proposal { base, mine, unsure } = proposal

  // Missing pieces are asked about before anything else.
  if not is_whole_enough(proposal, theirs, answers) { return question is :missing_pieces(_) }
  match question {
    :missing_pieces(_) => false
    :order(_, shown) => identical(shown, theirs) and side_for(proposal, theirs, answers) is none
    :disagreement(side, shown) => identical(shown, theirs)
      and side_for(proposal, theirs, answers) == side
      and (merge.has_disagreement(base, mine, theirs)
        or not doubts.find(base, mine, theirs, unsure).are_none())
  }
}
