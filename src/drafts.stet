// Each librarian's private copies. A draft is a folder in the librarian's own state folder:
//
//     source          the shared file's full path
//     base            what the shared file had when the draft began
//     repertoire.txt  the copy that the editor works on
//     handed_in       that copy as it was when its changes were last handed in
//
// The program never rewrites the editor's copy or its base. An editor that still had the old text
// open could write it back, which would then look like undoing the other librarian's changes.
import codec
import error
import io
import settings
import time
import ./records { Pieces }

// The lock marks the draft as in use. The system releases it however this program ends.
pub type Draft { pub readonly name: Text, folder: Path, lock: io.Lock }

pub fn home() -> Path {
  folder = settings.path("XDG_STATE_HOME/repertoire")
    else settings.path("HOME/.local/state/repertoire")
    else fail settings.invalid("HOME", "it isn't set")
  io.make_private_folders(folder)
  folder
}

pub fn create(home: Path, source: Str, base: Str, text: Str) -> Draft {
  name = "{time.date(Clock.now())}-{codec.hex(Random.bytes(6))}"
  folder: Path = "{home}/{name}"
  io.make_private_folders(folder)
  draft = Draft { name, folder, lock: io.lock("{folder}/") }
  io.save("{folder}/source", source)
  io.save("{folder}/base", base)
  io.save(draft.path(), text)  // This comes last, so that there's never a copy without a base.
  draft
}

pub fn Draft.path(self) -> Path { "{@folder}/repertoire.txt" }

pub fn Draft.read(self) -> List<u8> {
  io.sync(@path())  // Not every editor does.
  io.read(@path())
}

// The text that the draft's changes are measured from.
pub fn Draft.base(self) -> List<u8> {
  io.read("{@folder}/handed_in") catch io.Error { reason: :missing, .. } {
    io.read("{@folder}/base")
  }
}

// The base was readable when it was written, so a failure here means that it has been damaged.
pub fn Draft.base_pieces(self) -> Pieces {
  records.parse(@base(), @name) catch records.Unreadable(_) {
    fail error.other("the copy that {@path()} began from is damaged")
  }
}

// Records that the changes in `text` are safe somewhere else. The copy stays, since an editor may
// still be open on it, and anything that's saved there later counts as a further change.
pub fn Draft.hand_in(self, text: [u8]) { io.save("{@folder}/handed_in", text) }
