// Takes one draft from the editor to the shared file.
import error
import io
import ./drafts { Draft }
import ./editor
import ./records { advice_mark }
import ./shared_file

// `source` is the file's full path, which ties a draft to it however it was named.
pub data Session { file: Path, source: Text, home: Path }

const advice = """
  {advice_mark} This is your private copy. Save it and close the editor to share your changes.
  {advice_mark} A piece is a few "field: value" lines, one of them its title. A blank line ends it.
  {advice_mark} Leave each id with its piece. A new piece needs none.
  {advice_mark} Lines that begin like this one are thrown away.
  """

pub fn Session.new_draft(self) -> Draft {
  text = "{advice}\n\n{records.render(shared_file.read(@file))}"
  drafts.create(@home, @source, text, text)
}

pub fn Session.run(self, draft: Draft) {
  if editor.run(draft.path()) is some(trouble) { fail error.other("{trouble}") }
  text = draft.read()
  base = records.parse(draft.base(), draft.name)
  shared_file.save(@file, base, records.parse(text, draft.name), none)
  draft.hand_in(text)
  io.print_error("Saved.")
}
