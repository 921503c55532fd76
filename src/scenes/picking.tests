// Which piece a loan command means, when several have its title.
import server/scenarios {
  CommandResult, HostProcess, read_file, run_command, start_command, write_file,
}
import ../main { with_choir }
import ./fake_editor { edited }
import ./helpers { edit_by_hand, point, shared, someone_runs }
import ./samples { mozart, namesakes }

const use_an_id = """
  repertoire: Several pieces have that title. Use the id of the one that you mean:
    Ave verum (Byrd), id: a
    Ave verum (Mozart), id: m

  """

const lend_to_cy = "--lend 'ave verum' --to Cy"
const return_from_ben = "--return 'ave verum' --from ben"
const which_number = "Which number, or Enter for none? "

const bens_two = """
  Several pieces have that title:
    1. Ave verum (Byrd): 3 out, 37 on the shelf, id: a
    2. Ave verum (Mozart): 2 out, 3 on the shelf, id: m

  """

const all_three = "{bens_two}  3. AVE VERUM: 0 out, id: e\n"

fn screen(process: HostProcess) -> Text { process.terminal_output().replace("\r\n", "\n") }

// Starts a command on a terminal, with its standard output apart, and waits for its question.
fn at_question(options: Str, file: Str = "shared/choir.txt") -> HostProcess {
  process = start_command("{file} {options}", has_piped_output: true, has_terminal: true)
  expect scenarios.becomes_true(1s, () => screen(process).ends_with(which_number))
  process
}

fn expect_picks(process: HostProcess, answer: Str, line: Str) {
  process.type_text("{answer}\r")
  expect process.wait_for_exit(1s) == 0 and process.stdout() == "{line}\n"
}

fn expect_refuses(process: HostProcess, answer: Str, why: Str) {
  before = shared()
  process.type_text("{answer}\r")
  expect process.wait_for_exit(1s) == 2 and process.stdout() == "" and shared() == before
  expect screen(process).split_text(which_number).list() is [_, reply] and reply.contains(why)
}

const twins = "title: Gloria\n\ntitle: Gloria\n"

test "nothing is asked if an id is given, or only one piece fits" with scenarios {
  with_choir(namesakes, () => {
    (options, line) = each(
      ("--return 'ave verum' --from Ann", "Ave verum (Byrd): 1 out, 39 on the shelf"),
      ("--lend m --to Cy", "Ave verum (Mozart): 3 out, 2 on the shelf"),
      ("--lend zadok --to Cy", "Zadok: 1 out"),
    )
    result = run_command("shared/choir.txt {options}", has_terminal: each(true, false))
    expect result.exit_code == 0 and result.stdout.lines() == [line] and result.stderr == ""
  })
}

test "a return that no piece fits is refused without a question" with scenarios {
  with_choir(namesakes, () => {
    (piece, why) = each(
      ("'ave verum'", "Zoe has no copies of any piece with that title."),
      ("zadok", "Zoe has no copies of Zadok."),
      ("m", "Zoe has no copies of Ave verum (Mozart)."),
      ("Gloria", "No piece has the id or title \"Gloria\"."),
    )
    edit_by_hand("id: e>borrowed: Zoe\nid: e\n\ntitle: m\nborrowed: Zoe, 1")
    before = shared()
    line = "shared/choir.txt --return {piece} --from Zoe"
    result = run_command(line, has_terminal: each(true, false))
    expect (result.stdout + result.stderr).trim() == "repertoire: {why}"
    expect result.exit_code == 2 and shared() == before
  })
}

test "without a terminal, the pieces that fit are listed, and input picks none" with scenarios {
  with_choir(namesakes, () => {
    (options, stderr) = each(
      ("--lend 'ave verum' --to Cy", "{use_an_id}  AVE VERUM, id: e\n"),
      ("--return 'ave verum' --from ben", "{use_an_id}"),
    )
    result = run_command("shared/choir.txt {options}", input: "2\n")
    expect result == CommandResult { exit_code: 2, stderr } and shared() == namesakes
  })
}

test "a number picks the piece to lend, and nothing else changes" with scenarios {
  with_choir(namesakes, () => {
    asked = at_question("{lend_to_cy} --copies 2")
    expect screen(asked) == all_three + which_number
    expect_picks(asked, "2", "Ave verum (Mozart): 4 out, 1 on the shelf")
    expect shared() == namesakes.replace("id: m", "borrowed: Cy, 2 copies\nid: m")
  })
}

test "any other answer repeats the question's last line" with scenarios {
  with_choir(namesakes, () => {
    asked = at_question(lend_to_cy)
    expect_picks(asked, "0\r4\rm\r 3 ", "AVE VERUM: 1 out")
    expect screen(asked) == all_three + which_number.repeat(4)
    expect shared() == namesakes.replace("id: e", "borrowed: Cy, 1 copy\nid: e")
  })
}

test "a blank answer, or the end of input, changes nothing" with scenarios {
  with_choir(namesakes, () => {
    // Any save would tidy this, and give it an id.
    edit_by_hand("title: Zadok\nid: d>Title:Zadok")
    before = shared()
    asked = at_question(each([lend_to_cy, return_from_ben]))
    keys = each("\r", "  \r", "")
    if keys == "" { asked.close_input() } else { asked.type_text(keys) }
    expect asked.wait_for_exit(1s) == 2 and asked.stdout() == "" and shared() == before
    expect screen(asked).ends_with("repertoire: Nothing was changed.\n")
  })
}

test "a refusal of the piece that was picked ends the command" with scenarios {
  with_choir(namesakes, () => {
    expect_refuses(at_question("{lend_to_cy} --copies 4"), "2", "3 on the shelf")
  })
}

test "a return only lists the pieces that the borrower has" with scenarios {
  with_choir(namesakes, () => {
    asked = at_question(return_from_ben)
    expect screen(asked) == bens_two + which_number
    expect_picks(asked, "2", "Ave verum (Mozart): 0 out, 5 on the shelf")
    expect shared() == namesakes.replace("borrowed: Ben, 2 copies\n", "")
  })
}

test "piped input isn't asked, even if errors go to a terminal" with scenarios {
  with_choir(namesakes, () => {
    piped = start_command("shared/choir.txt {lend_to_cy}", piped_input: "2\n", has_terminal: true)
    expect piped.wait_for_exit(1s) == 2 and shared() == namesakes
    expect screen(piped) == "{use_an_id}  AVE VERUM, id: e\n"
  })
}

test "the question lists every piece that fits, and can't control the terminal" with scenarios {
  with_choir(namesakes, () => {
    glorias = List.filled_by(12, at => "title: Gloria\ncomposer: \u{1b}{at + 1}\nid: g{at + 1}\n")
    write_file("shared/choir.txt", glorias.join("\n"))
    asked = at_question("--lend gloria --to Cy")
    expect screen(asked).contains("\n  12. Gloria (\u{fffd}12): 0 out, id: g12\n")
    expect_picks(asked, "12", "Gloria (\u{fffd}12): 1 out")
  })
}

test "an open question blocks nobody, and its answer counts what was lent meanwhile"
    with scenarios {
  with_choir(namesakes, () => {
    [cy, di, ed] = ["Cy", "Di", "Ed"].map(name => at_question("--lend 'ave verum' --to {name}"))
      else panic("three were asked")
    someone_runs("--lend m --to Flo")
    expect_picks(di, "2", "Ave verum (Mozart): 4 out, 1 on the shelf")
    expect_picks(cy, "2", "Ave verum (Mozart): 5 out, 0 on the shelf")
    expect_refuses(ed, "2", "0 on the shelf")
  })
}

test "a number means the piece that was listed, however it's been moved or retitled"
    with scenarios {
  with_choir(namesakes, () => {
    asked = at_question(lend_to_cy)
    title = each("Ave verum", "Ave verum corpus")
    others = edited(namesakes, "drop Mozart")
    sorted = "{mozart.replace("Ave verum", title)}\n{others}"
    write_file("shared/choir.txt", sorted)
    expect_picks(asked, "2", "{title} (Mozart): 3 out, 2 on the shelf")
    expect shared() == sorted.replace("id: m", "borrowed: Cy, 1 copy\nid: m")
  })
}

test "no other piece stands in for a picked one that's gone, even with its id for a title"
    with scenarios {
  with_choir(namesakes, () => {
    asked = at_question(each([lend_to_cy, return_from_ben]))
    edit_by_hand("{mozart}>title: {each("m", "Ave verum")}\nborrowed: Ben, 1\nid: x\n")
    expect_refuses(asked, "2", "can't be found")
  })
}

test "a picked loan that was returned meanwhile doesn't return the other one" with scenarios {
  with_choir(namesakes, () => {
    asked = at_question(return_from_ben)
    someone_runs("--return m --from Ben")
    expect_refuses(asked, "2", "ben has no copies of Ave verum (Mozart).")
  })
}

test "a pick goes to the file that was listed, wherever the link leads now" with scenarios {
  with_choir(namesakes, () => {
    write_file("shared/other.txt", namesakes)
    point("shared/link.txt", "choir.txt")
    asked = at_question(lend_to_cy, "shared/link.txt")
    point("shared/link.txt", "other.txt")
    expect_picks(asked, "3", "AVE VERUM: 1 out")
    expect shared().contains("Cy, 1 copy") and read_file("shared/other.txt") == namesakes
  })
}

test "a piece with no id can be picked, even if a save gives it one meanwhile" with scenarios {
  with_choir("{twins}\ntitle: Gloria\nkey: D\n\ntitle: Zadok", () => {
    asked = at_question("--lend gloria --to Cy")
    edit_by_hand("key: D>key: G")
    if each(true, false) { someone_runs("--lend zadok --to Di") }
    at = each(0, 1)
    expect_picks(asked, "{at + 1}", "Gloria: 1 out")
    expect shared().split_text("\n\n").list().find_where(piece => piece.contains("Cy")) == at
  })
}

test "a pick doesn't pass to a twin with no id when the picked one is changed by hand"
    with scenarios {
  with_choir(twins, () => {
    asked = at_question("--lend gloria --to Cy")
    edit_by_hand("Gloria\n\n>Gloria\ncomposer: Vivaldi\n\n")
    if each(true, false) {
      expect_picks(at_question("--lend gloria --to Di"), "2", "Gloria: 1 out")
    }

    expect_refuses(asked, "1", "can't be found")
  })
}

test "a pick doesn't pass to a piece that's given the id of the deleted one" with scenarios {
  with_choir("title: Gloria\n", () => {
    someone_runs("--lend gloria --to Di")
    write_file("shared/choir.txt", "{shared()}\ntitle: Gloria\n")
    asked = at_question("--lend gloria --to Cy")
    edit_by_hand("drop Di")
    expect_refuses(asked, "1", "can't be found")
  })
}
