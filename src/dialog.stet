// What the librarian is told and asked. It all goes to standard error.
import io
import printf
import system
import unicode
import ./changes
import ./records { Pieces }

pub table Answer | word: Str | label: Str {
  reopen         | "edit"    | "[e]dit the draft"
  save           | "save"    | "[s]ave it"
  mine           | "yours"   | "[y]ours"
  theirs         | "theirs"  | "[t]heirs"
  discard        | "discard" | "type discard to throw it away"
  later          | "later"   | "keep it for [l]ater"
}

// A line may quote the shared file, which mustn't be able to control the terminal.
pub fn say(line: Str) { io.print_error(printf.replace_control_chars(line)) }

const max_listed = 10

pub fn list(items: [Text]) {
  for item in items.first_items(max_listed) { say("  {item}") }
  if items.size > max_listed { say("  and {items.size - max_listed} more") }
}

pub fn list_changes(base: Pieces, mine: Pieces) {
  for line in changes.describe_briefly(base, mine, max_listed) { say("  {line}") }
}

pub fn say_work_is_kept(paths: [Text]) {
  for path in paths {
    say("You saved this beside a draft. It isn't shared, and is kept until you remove it:")
    say("  {path}")
  }
}

// Enter chooses the first answer. Keeping the draft for later is always offered too, and it's the
// answer if nobody is there to give one.
pub fn ask(offered: [Answer]) -> Answer {
  claim if result is :discard {
    last io.read_stdin_line returned some(said) and said.trim().lower_ascii() == "discard".bytes
  }

  var answers = copy offered
  answers.push_unique(:later)
  loop {
    _ = Stderr.write("{answers.map(answer => answer.label).join(", ")}? [{answers[0].word[..1]}] ")
    line = io.read_stdin_line(system.no_limit) catch _ { none }
    if line is none or not Terminal.is_terminal(:input) { say("") }
    typed = line else return :later
    if match_answer(typed, answers) is some(answer) { return answer }
  }
}

fn match_answer(line: [u8], answers: [Answer]) -> Answer? {
  claim if result == :discard { line.trim().lower_ascii() == "discard".bytes }

  typed = line.trim().lower_ascii()
  chosen = try answers.first_where(answer => answer.word.bytes.starts_with(typed))

  // One stray key mustn't throw work away.
  if chosen is :discard and typed != chosen.word.bytes { none } else { chosen }
}

expect match_answer("", [:reopen, :later]) == :reopen
expect match_answer(" L ", [:reopen, :later]) == :later
expect match_answer("edit", [:reopen, :later]) == :reopen
expect match_answer("s", [:reopen, :later]) is none
expect match_answer("d", [:reopen, :discard]) is none
expect match_answer("discard", [:reopen, :discard]) == :discard

// Lists the items with numbers from 1, and returns the index of the one whose number is typed.
// Returns none after a blank answer, or if nobody is there to give one.
pub fn choose(items: [Text]) -> Size? {
  claim if result is some(at) {
    at < items.size and last io.read_stdin_line returned some(said) and is_number(said, at + 1)
  }

  for at, item in items { say("  {at + 1}. {item}") }

  loop {
    _ = Stderr.write("Which number, or Enter for none? ")
    line = io.read_stdin_line(system.no_limit) catch _ { none }
    if line is none { say("") }
    match read_choice(try line, items.size) {
      :item(at) => return at
      :blank => return none
      :other => {}
    }
  }
}

type Choice = item(Size) | blank | other

fn read_choice(line: [u8], count: Size) -> Choice {
  claim if result is :item(at) { at < count and is_number(line, at + 1) }

  typed = unicode.trim(line.utf8() else return :other)
  if typed.is_empty() { return :blank }
  number = typed.parse_digits(10) else return :other
  if 1 <= number <= count { :item(number - 1) } else { :other }
}

pub spec fn is_number(line: List<u8>, number: Int) -> Bool {
  line.utf8() is some(text)
    and unicode.trim(text).parse_digits(10) is some(typed)
    and typed == number
}

expect read_choice("1", 3) == :item(0)
expect read_choice("\t12\u{a0}", 12) == :item(11)
expect read_choice(each("", " \t"), 3) == :blank
expect read_choice(each("0", "4", "-1", "+1", "1.", "1 2", "18446744073709551617"), 3) == :other
expect read_choice([0xff], 3) == :other
