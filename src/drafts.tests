import system { FakeDisk }

with Fs, Disk, FileInfo, FileControl = FakeDisk.new()

test "each draft has its own copy, and is measured from what was last handed in" {
  first = create("home", "/choir.txt", "old", "marked")
  second = create("home", "/choir.txt", "old", "old")
  io.save(second.path(), "title: new")
  expect first.read() == "marked".bytes and second.read() == "title: new".bytes
  expect second.base() == "old".bytes

  second.hand_in("title: new", second.pieces_in("title: new"))
  expect second.base() == "title: new".bytes and first.base() == "old".bytes
}

test "a removal that fails doesn't leave the editor's files without the copy" {
  draft = create("home", "/choir.txt", "old", "new")
  (folder, path) = (draft.folder, draft.path())
  io.save("{folder}/repertoire.txt.swp", "typing")
  Fs.denied = ["home/{draft.name}/repertoire.txt.swp"]
  expect (take draft).remove() fails io.Error { reason: :denied, .. }
  expect io.exists(path)
}

test "only the names that editors give to their own files pass for theirs" {
  editors = [
    "repertoire.txt~", "repertoire.txt.~2~", ".repertoire.txt.un~", ".repertoire.txt.swp",
    ".choir.txt.swo", ".repertoire.txt.kate-swp", "#repertoire.txt#", ".#repertoire.txt",
    "repertoire.txt.save", "repertoire.txt.save.1",
  ]
  expect owner_of(each(editors)) is :editor

  others = ["choir.swp", "#2.txt", "~choir", "repertoire.txt.bak", "repertoire.txt.saved", "swp"]
  expect owner_of(each(others)) is :librarian
}

test "the program's files have the names that earlier versions gave them" {
  names: List<Text> = [
    "repertoire.txt", "source", "base", "attempt", "handed_in", "new_pieces", "successor",
  ]
  expect OwnFile.all.map(file => copy file.file_name) == names and owner_of(each(names)) is :program
}
