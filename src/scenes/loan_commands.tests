// --loans, --lend and --return.
import tasks
import server/scenarios { CommandResult, read_file, run_command, write_file }
import ../main { with_choir }
import ./helpers {
  ann_is_interrupted, anns_drafts, desk, edit_as, edit_by_hand, expect_prints, hold_lock, offered,
  shared,
}
import ./samples { byrds_loans, library }

const all_loans = """
  Ave verum (Byrd): 3 out, 37 on the shelf
    Ann, 2 copies
    Ben, 1 copy
  The Lamb: 4 out
    Lee, Jo, 3 copies
    ann, 1 copy
    not counted: the altos
  """

const loan_commands = ["--loans", "--lend a --to Cy", "--return a --from Ann"]

test "loans are listed by piece, or for one borrower" with scenarios {
  with_choir(library, () => {
    edit_by_hand("id: d\n>")
    before = shared()
    expect_prints("--loans", all_loans)
    expect_prints("--loans --to ANN", "Ave verum (Byrd): 2 copies\nThe Lamb: 1 copy")
    expect desk("--loans --to {each("Zoe", "'the altos'")}") == CommandResult {}
    expect shared() == before
  })
}

test "listing loans doesn't wait for the lock" with scenarios {
  with_choir(library, () => {
    _ = tasks.all(
      () => hold_lock(1h),
      () => {
        _ = tasks.sleep(1s)
        began = Clock.monotonic()
        expect_prints("--loans", all_loans)
        expect Clock.monotonic() - began < 1s
      },
    )
  })
}

test "a piece with only uncounted loans is listed, and can't control the terminal" with scenarios {
  with_choir("title: A\u{1b}\nborrowed: B\u{1b}", () => {
    expect_prints("--loans", "A\u{fffd}: 0 out\n  not counted: B\u{fffd}")
  })
}

test "lending and returning leave one line, with the first one's place and spelling"
    with scenarios {
  with_choir(library, () => {
    expect_prints("--lend a --to ann --copies 3", "Ave verum (Byrd): 6 out, 34 on the shelf")
    expect_prints("--return a --from Ben", "Ave verum (Byrd): 5 out, 35 on the shelf")
    expect_prints("--return 'the lamb' --from 'lee, jo' --copies 2", "The Lamb: 2 out")
    expect shared()
      == library
        .replace(byrds_loans, "borrowed: Ann, 5 copies\n")
        .replace("Jo, 1\n", "Jo, 1 copy\n")
        .replace("borrowed: LEE,  Jo, 2 copies\n", "")
  })
}

test "a new borrower goes last, and returning everything leaves no line" with scenarios {
  with_choir(library, () => {
    (id, lent) = each(("c", "The Lamb: 10003 out"), ("d", "Zadok: 9999 out"))
    expect_prints("--lend {id} --to ' Al, 2 ' --copies 9999", lent)
    expect shared() == library.replace("id: {id}", "borrowed: Al, 2, 9999 copies\nid: {id}")
    expect desk("--return {id} --from 'al,  2'").exit_code == 0 and shared() == library
  })
}

test "a refusal says why, and leaves the file unchanged to the byte" with scenarios {
  with_choir(library, () => {
    (options, why) = each(
      ("--lend 'Ave verum' --to Cy", "\n  Ave verum (Byrd), id: a\n  Ave verum (Mozart), id: m\n"),
      ("--lend m --to Cy --copies 6", "5 on the shelf"),
      ("--lend m --to Cy --copies 0", "--copies"),
      ("--lend m --to Cy --copies two", "--copies"),
      ("--lend c --to Cy --copies 10000", "--copies"),
      ("--lend c --to Ann --copies 9999", "can't be above 9999"),
      ("--lend Gloria --to Cy", "No piece"),
      ("--lend Lamb --to Cy", "No piece"),
      ("--lend m", "needs --to"),
      ("--lend m --to 'Cy\nid: x'", "control character"),
      ("--lend m --to 'Cy\t'", "control character"),
      ("--lend m --to ' \u{a0}'", "blank"),
      ("--lend m --to Cy --to Di", "twice"),
      ("--lend m --to Cy --from Di", "go together"),
      ("--lend m --to Cy --return a --from Ann", "only one"),
      ("--lend m --to Cy --create", "only one"),
      ("--return a --from Ann --copies 3", "only has 2 copies"),
      ("--return a --from Ann --copies -1", "--copies"),
      ("--return a --from Cy", "has no copies"),
      ("--return c --from 'the altos'", "has no copies"),
      ("--return c --from ''", "blank"),
      ("--return a", "go together"),
      ("--return a --from Ann --to Cy", "--to goes with"),
      ("--loans --create", "only one"),
      ("--loans --to ''", "blank"),
      ("--loans --copies 1", "--copies goes with"),
      ("--to Cy", "--to goes with"),
    )

    // Any save would tidy this, and give it an id.
    edit_by_hand("title: Zadok\nid: d>Title:Zadok")
    before = shared()
    refused = desk(options)
    expect refused.exit_code == 2 and refused.stdout == "" and refused.stderr.contains(why)
    expect shared() == before
  })
}

test "an id comes before a title, and one that was only listed can be used" with scenarios {
  with_choir(library, () => {
    edit_by_hand("id: d>id: d\n\ntitle: m\n\ntitle: Zadok\ncomposer: Handel")
    listed = desk("--lend zadok --to Cy").stderr.words().last() else panic("nothing was listed")
    expect_prints("--lend {listed} --to Cy", "Zadok (Handel): 1 out")
    expect_prints("--lend m --to Cy", "Ave verum (Mozart): 1 out, 4 on the shelf")
  })
}

test "a return can't leave more than a line can count" with scenarios {
  with_choir(library, () => {
    edit_by_hand("id: d>borrowed: Cy, 9999\nborrowed: Cy, 2\nid: d")
    expect desk("--return d --from Cy --copies 1").exit_code == 2
    expect_prints("--return d --from Cy --copies 2", "Zadok: 9999 out")
  })
}

test "a piece that's over its limit can be returned a copy at a time" with scenarios {
  with_choir(library, () => {
    edit_by_hand("copies: 40>copies: 1")
    expect_prints("--return a --from Ann --copies 1", "Ave verum (Byrd): 2 out, but only 1 owned")
  })
}

test "the loan commands leave drafts alone" with scenarios {
  with_choir(library, () => {
    ann_is_interrupted("Zadok>Zadok the Priest")
    before = anns_drafts()
    result = desk(each(loan_commands))
    expect result.exit_code == 0 and result.stderr == "" and anns_drafts() == before
    expect edit_as("ann", "wait 60", "l\n").stderr.starts_with(offered)
  })
}

test "the loan commands refuse a file that's damaged or missing" with scenarios {
  with_choir(library, () => {
    options = each(loan_commands)
    write_file("shared/choir.txt", "scribble")
    result = desk(options)
    expect result.exit_code == 2 and result.stderr.contains("Line 1 of shared/choir.txt")
    expect run_command("shared/new.txt {options}").exit_code == 2
    expect shared() == "scribble" and read_file("shared/new.txt") is none
  })
}

test "a loan command counts once, wherever in it another one runs" with scenarios {
  set_time_limit(120s)
  with_choir(library, () => {
    (first, second) = each(
      ("--lend m --to Cy --copies 3", "--lend m --to Di --copies 3"),
      ("--lend m --to Cy", "--lend m --to Cy"),
      ("--return a --from Ben", "--return a --from Ben"),
      ("--return a --from Ann", "--lend a --to Ann"),
    )
    scenarios.check_concurrent("shared/choir.txt {first}", "shared/choir.txt {second}")
  })
}

test "whatever fails in a lending, one that was saved doesn't pass for a refusal" with scenarios {
  set_time_limit(120s)
  with_choir(library, () => {
    result = simulate(() => desk("--lend a --to Ann"))
    if shared() == library {
      expect result.exit_code != 0 and result.stdout == ""
    } else {
      expect shared() == library.replace("Ann, 2", "Ann, 3")
      expect result.exit_code != 2 or result.stderr.contains("Check --loans")
    }
  })
}
