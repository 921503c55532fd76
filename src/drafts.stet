// Each librarian's private copies. A draft is a folder in the librarian's own state folder. Any
// file there but an `OwnFile` is the editor's, or else is work that was saved beside the draft.
//
// The program never rewrites the editor's copy or its base. An editor that still had the old text
// open could write it back, which would then look like undoing the other librarian's changes.
import codec
import error
import file_details
import file_trees
import io
import settings
import time
import ./likeness
import ./records { Pieces }

// The files that this program keeps in a draft's folder. They're removed in this order.
table OwnFile  | file_name: Str {
  // The copy that the editor works on.
  working_copy | "repertoire.txt"
  // The shared file's full path.
  source       | "source"
  // What the shared file had when the draft began.
  base         | "base"
  // The copy as a save read it, until it's known whether the save got through.
  attempt      | "attempt"
  // The copy as it was when its changes were last handed in.
  handed_in    | "handed_in"
  // The pieces with no id in that text or in a save since, and the ids that they got.
  new_pieces   | "new_pieces"
  // The name of the draft of disagreements that the last save led to, if any.
  successor    | "successor"
}

fn OwnFile.path_in(self, folder: Path) -> Path { "{folder}/{@file_name}" }

// The lock marks the draft as in use. The system releases it however this program ends.
pub type Draft { pub readonly name: Text, home: Path, folder: Path, lock: io.Lock }

pub fn home() -> Path {
  // Drafts are found again from any working folder.
  claim if succeeds { result.display().starts_with("/") }

  folder = if_full(settings.path("XDG_STATE_HOME/repertoire"))
    else if_full(settings.path("HOME/.local/state/repertoire"))
    else fail settings.invalid("HOME", "it isn't set to a full path")
  io.make_private_folders(folder)
  folder
}

fn if_full(take setting: Path?) -> Path? {
  if setting is some(path) and path.display().starts_with("/") { setting } else { none }
}

// A draft of disagreements has an `origin`, the draft whose changes it carries on.
pub fn create(home: Path, source: Str, base: Str, text: Str, origin: read Draft? = none) -> Draft {
  name = "{time.date(Clock.now())}-{codec.hex(Random.bytes(6))}"
  folder: Path = "{home}/{name}"
  io.make_private_folders(folder)
  draft = Draft { name, home, folder, lock: io.lock("{folder}/") }
  io.save(draft.path_of(:source), source)
  io.save(draft.path_of(:base), base)
  if origin is some(earlier) { io.save(earlier.path_of(:successor), name) }
  io.save(draft.path(), text)  // This comes last, so that there's never a copy without the rest.
  draft
}

// Returns none if another run is using the draft, or has just removed it.
pub fn open_unless_busy(home: Path, name: Str) -> Draft? {
  folder: Path = "{home}/{name}"
  lock = io.lock("{folder}/", 0s) catch io.Error { reason: :busy | :missing, .. } { return none }
  draft = Draft { name, home, folder, lock }
  draft.put_back()
  draft
}

fn Draft.path_of(self, file: OwnFile) -> Path { file.path_in(@folder) }

pub fn Draft.path(self) -> Path { @path_of(:working_copy) }
pub fn Draft.read(self) -> List<u8> { io.read(@path()) }
pub fn Draft.source(self) -> Text { io.read_text(@path_of(:source)) }

// Makes this a draft of another file.
pub fn Draft.move_to(self, source: Str) {
  claim never uses files except [io.save]
  claim before io.save(path, _, _) { path.bytes == @path_of(:source).bytes }

  io.save(@path_of(:source), source)
}

// Vim and Emacs move the copy to this backup before they write it, and may not get any further.
pub fn Draft.put_back(self) {
  // A copy that's there is never replaced.
  claim never uses files except [files.read, io.rename_new]

  if io.exists(@path()) { return }
  backup: Path = "{@path()}~"
  io.rename_new(backup, @path()) catch io.Error { reason: :missing | :exists, .. } {}
}

// Not every editor makes its saves survive a power cut.
pub fn Draft.sync(self) {
  io.sync(@path())
  io.sync(@folder)
}

pub fn Draft.may_have_work(self) -> Bool {
  // There's nothing from an interrupted editor, and the copy is missing or is the same as its base.
  claim if succeeds and not result {
    last Draft.rescue_files returned rescued
      and rescued.is_empty()
      and (io.exists(@path()) returned false
        or (last Draft.read returned text and Draft.base returned text))
  }

  if not @rescue_files().is_empty() { return true }
  io.exists(@path()) and (@read() != @base() or io.exists(@path_of(:attempt)))
}

// Whether what this draft handed in is still in a draft of disagreements, of any round. The shared
// file doesn't have those changes yet, so an undo of one would pass for being there already.
pub fn Draft.is_waiting(self) -> Bool { @successor() is some(name) and is_unsettled(@home, name) }

fn is_unsettled(home: Path, name: Str) -> Bool {
  // If it can't be opened, either another run is using it or it was discarded.
  draft = open_unless_busy(home, name) else return io.exists("{home}/{name}")
  if not io.exists(draft.path_of(:handed_in)) { return draft.may_have_work() }
  draft.successor() is some(next) and is_unsettled(home, next)
}

// Whether the last save got as far as a whole draft of disagreements.
pub fn Draft.was_carried_on(self) -> Bool {
  @successor() is some(name) and io.exists(OwnFile.working_copy.path_in("{@home}/{name}"))
}

fn Draft.successor(self) -> Text? {
  io.read_text(@path_of(:successor)) catch io.Error { reason: :missing, .. } { return none }
}

type Owner = program | editor | librarian

// A file is the librarian's unless its name shows otherwise, since only theirs is never removed.
fn owner_of(name: Str) -> Owner {
  if is_own_file(name) or file_trees.is_unfinished(name) { return :program }
  if is_editors(name) { :editor } else { :librarian }
}

fn is_own_file(name: Str) -> Bool { OwnFile.all.any(file => file.file_name == name) }

fn is_editors(name: Str) -> Bool {
  copy_name = OwnFile.working_copy.file_name
  extension = name.cut_last('.').1 else ""
  is_swap = extension == "kate-swp" or extension.bytes is ['s', 'w', 'a'..='p']
  is_nanos = name == "{copy_name}.save"
    or name.strip_prefix("{copy_name}.save.")?.parse_digits(10) is not none
  is_emacss = name.starts_with(".#") or (name.starts_with("#") and name.ends_with("#"))
  name.ends_with("~")
    or is_nanos
    or is_emacss
    or (is_swap and (name.starts_with(".") or name == "{copy_name}.{extension}"))
}

// What the librarian saved in a draft's folder under another name. It needn't be locked for this.
pub fn saved_beside(home: Path, draft_name: Str) -> List<Text> {
  folder: Path = "{home}/{draft_name}"
  io.list_names(folder).filter(name => owner_of(name) is :librarian).map(name => "{folder}/{name}")
}

pub fn Draft.saved_beside(self) -> List<Text> { saved_beside(@home, @name) }

// What an interrupted editor left beside the copy, such as vim's .swp file or nano's .save file.
// One that was there when the draft was handed in is only a backup, unless the copy has gone since.
// Then any file may be the copy, moved aside.
pub fn Draft.rescue_files(self) -> List<Path> {
  names = io.list_names(@folder)
  has_copy = names.has(OwnFile.working_copy.file_name)
  if not has_copy and not names.has(OwnFile.source.file_name) { return [] }  // It has been removed.
  handed_in = if has_copy { io.stat(@path_of(:handed_in)) } else { none }
  var files = List<Path>()
  for name in names {
    owner = owner_of(name)
    if owner is :program or (owner is :librarian and has_copy) { continue }
    file: Path = "{@folder}/{name}"
    is_backup = handed_in is some(done)
      and file_details.metadata(file, false) is some(found)
      and found.modified <= done.modified
    if not is_backup { files.push(file) }
  }

  files
}

// The time since anything in the draft's folder was written.
pub fn Draft.age(self) -> Duration {
  folder = io.stat(@folder) else fail io.error(@folder, :missing)
  var latest = folder.modified
  for entry in io.list(@folder) { latest = max(latest, entry.stat.modified) }
  Clock.now() - latest.moment()
}

// If this is interrupted, it leaves no editor's file without the copy, and no copy without a base.
pub fn Draft.remove(take self) {
  // What the librarian saved beside the draft stays, even if it's only being saved now.
  claim never uses files except [files.read, Draft.remove_file, io.remove_folder_if_empty]
  claim before Draft.remove_file(_, name) { owner_of(name) is not :librarian }

  names = io.list_names(@folder)
  for name in names {
    if not is_own_file(name) and owner_of(name) is not :librarian { @remove_file(name) }
  }

  for file in OwnFile.all {
    if names.has(file.file_name) { @remove_file(file.file_name) }
  }

  _ = io.remove_folder_if_empty(@folder)
}

fn Draft.remove_file(self, name: Str) { io.remove_tree("{@folder}/{name}") }

// The text that the draft's changes are measured from.
pub fn Draft.base(self) -> List<u8> {
  io.read(@path_of(:handed_in)) catch io.Error { reason: :missing, .. } { io.read(@path_of(:base)) }
}

pub fn Draft.base_pieces(self) -> Pieces {
  @pieces_in(records.with_old_fields_spaced(@base())) catch records.Unreadable(_) {
    fail @damaged()
  }
}

// Reads one version of the copy.
pub fn Draft.pieces_in(self, text: [u8]) -> Pieces {
  claim if succeeds {
    any Draft.new_pieces(_) returned known {
      records.parse(text, @name, known) returns pieces and identical(pieces, result)
    }
  }

  records.parse(text, @name, @new_pieces())
}

// The pieces that were added in an earlier version, and could be either of two in `mine`.
pub fn Draft.unsure_pieces(self, base: Pieces, mine: Pieces) -> Pieces {
  likeness.unsure_pieces(@new_pieces(), base, mine)
}

pub fn Draft.salvage(self, text: [u8]) -> (Pieces, List<records.Fragment>) {
  records.salvage(text, @name, @new_pieces())
}

fn Draft.new_pieces(self) -> Pieces {
  text = io.read(@path_of(:new_pieces)) catch io.Error { reason: :missing, .. } { return Pieces() }
  records.parse(text, @name) catch _ { fail @damaged() }
}

// What this program wrote was readable, so if it isn't now, something else has changed it.
fn Draft.damaged(self) -> error.Error {
  error.other("the copy that {@path()} began from is damaged")
}

// Stores `text` and the ids of its new pieces before a save can share them. Pieces that are already
// known stay as they were handed in.
pub fn Draft.note_attempt(self, text: [u8], mine: Pieces) {
  claim never uses files except [files.read, io.save, io.remove]
  claim before io.remove(path, _) { path.bytes == @path_of(:successor).bytes }
  claim before io.save(path, saved, _) {
    path.bytes == @path_of(:new_pieces).bytes
      or (path.bytes == @path_of(:attempt).bytes and saved == text)
  }

  var known = @new_pieces()
  for id, fields in records.new_pieces(text, mine) {
    if not known.has(id) { known[id] = fields }
  }

  @store_new_pieces(known)
  io.remove(@path_of(:successor))
  io.save(@path_of(:attempt), text)
}

pub fn Draft.attempt(self) -> List<u8>? {
  text = io.read(@path_of(:attempt)) catch io.Error { reason: :missing, .. } { return none }
  records.with_old_fields_spaced(text)
}

pub fn Draft.forget_attempt(self) {
  claim never uses files except [io.remove]
  claim before io.remove(path, _) { path.bytes == @path_of(:attempt).bytes }

  io.remove(@path_of(:attempt))
}

fn Draft.store_new_pieces(self, pieces: Pieces) {
  if pieces != @new_pieces() { io.save(@path_of(:new_pieces), records.render(pieces)) }
}

// Records that the changes in `text`, which was read as `mine`, are safe somewhere else. The copy
// stays, since an editor may still be open on it, and anything that's saved there later counts as a
// further change.
pub fn Draft.hand_in(self, text: [u8], mine: Pieces) {
  // If a power cut took the copy back to an older text, that would look like undoing the changes.
  claim before io.save(_, _, _) { io.sync(@path()) returned _ }
  claim before io.save(path, saved, _) {
    path.bytes == @path_of(:new_pieces).bytes or saved == text
  }

  claim before io.rename(from, _, _) {
    io.sync(@path()) returned _
      and from.bytes == @path_of(:attempt).bytes
      and ((last Draft.attempt returned some(found) and found == text)
        or any io.save(path, saved, _) returned _ { path.bytes == from.bytes and saved == text })
  }

  @sync()

  // These come first, since they serve to read the earlier text too.
  @store_new_pieces(records.new_pieces(text, mine))
  if @attempt() != text { io.save(@path_of(:attempt), text) }

  // A rename keeps the attempt's time, so what an editor has rescued since doesn't become a backup.
  io.rename(@path_of(:attempt), @path_of(:handed_in))
}
