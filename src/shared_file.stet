// The repertoire file that the librarians share.
import file_details
import io
import ./merge
import ./order { Side }
import ./records { Pieces }

// A save holds the lock for a moment, so a wait this long means that its holder is stuck.
const lock_wait = 30s

// Every librarian has to give the same ids to pieces that were typed straight into the file.
const salt = ""

// A choice between two orders only stands while the shared file has the order that was shown.
pub data OrderChoice { side: Side, their_order: List<Text> }

// Why a save needs the librarian. Each case holds what the shared file has now.
pub type Disagreement = order(order.Clash, Pieces) | contents(Side, Pieces)

// Starts an empty repertoire, unless the file is already there.
pub fn create(path: Path) {
  io.save_new(path, "", wait: lock_wait) catch io.Error { reason: :exists, .. } {}
}

// A device or a pipe is refused, since it could never be replaced.
pub fn read(path: Path) -> Pieces {
  records.parse(file_details.open_regular_file(path).read_all(), salt)
}

// Merges the changes from `base` to `mine` into the file, and replaces it atomically. The lock is
// only held during this call, which never waits for an editor or an answer.
pub fn save(path: Path, base: Pieces, mine: Pieces, choice: OrderChoice?) {
  claim never uses programs
  claim never uses Stdin

  io.update(path, wait: lock_wait, contents => {
    // A missing file isn't an empty one. It may have been moved, or its disk may be unmounted.
    theirs = records.parse(contents else fail io.error(path, :missing), salt)
    records.render(combine(base, mine, theirs, choice)).into_bytes()
  })
}

fn combine(base: Pieces, mine: Pieces, theirs: Pieces, choice: OrderChoice?) -> Pieces {
  var side: Side = :mine
  if order.find_clash(base.keys(), mine.keys(), theirs.keys()) is some(clash) {
    chosen = choice else fail Disagreement.order(clash, theirs)
    if chosen.their_order != theirs.keys() { fail Disagreement.order(clash, theirs) }
    side = chosen.side
  }

  merge.merge(base, mine, theirs, side) else fail Disagreement.contents(side, theirs)
}
