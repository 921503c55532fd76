import ./records

fn piece(text: Str) -> Fields { records.parse("title: Ave\n{text}\nid: a", "")["a"] }

test "a loan is a name, a comma and a count" {
  (line, name, count) = each(
    ("Ann, 2 copies", "Ann", 2),
    ("Ann,1", "Ann", 1),
    ("Ann ,  9999   copy", "Ann", 9999),
    ("Lee, Jo, 03", "Lee, Jo", 3),
    ("Ann, 1,200 copies", "Ann, 1", 200),
  )
  expect read(line) is some(loan) and loan.name == name and loan.count == count
}

test "any other line isn't counted" {
  count = each("", "0", "10000", "-1", "+1", "1.5", "two", "2copies", "2 books", "2 copies, torn")
  expect read("Ann, {count}") is none
  expect read(each("", "the altos", "Ann 2", " , 2", "Ann, 99999999999999999999")) is none
}

test "names match regardless of case and extra spaces" {
  expect key(" LEE, \u{a0}\tJo ") == key("lee, jo") and key("ZOË") == key("Zoe\u{308}")
  expect key("Zoe") != key("Zoë") and key("Jo Ann") != key("Joann")
}

test "a loan reads as it was written" (name: Text, count: Count) {
  trimmed = unicode.trim(name)
  expect read(write(name, count))
    == if trimmed.is_empty() { none } else { Loan { borrower: key(name), name: trimmed, count } }
}

test "the count line has a limit only if copies is one whole number" {
  (stock, ending) = each(
    ("copies: 4000", ", 2799 on the shelf"),
    ("copies: 1201", ", 0 on the shelf"),
    ("copies: 1200", ", but only 1200 owned"),
    ("copies: 0", ", but only 0 owned"),
    ("copies: about 40", ""),
    ("copies: -1", ""),
    ("copies:", ""),
    ("copies: 40\ncopies: 2", ""),
    ("shelf: 40", ""),
  )
  expect count_line(piece("{stock}\nborrowed: Ann, 1200\nborrowed: altos\nborrowed: ann, 1"))
    == "Ave: 1201 out{ending}"
}

expect heading(piece("composer:\ncomposer: Byrd\ncomposer: Tallis")) == "Ave (Byrd)"
expect heading(piece("composer:")) == "Ave"

test "a warning goes by how far over its limit a piece is, however it got there" {
  over = "title: Ave\ncopies: 3\nborrowed: Ann, 5\nid: a"
  (earlier, is_worse) = each(
    ("", true),
    (over.replace("3", "4"), true),
    (over.replace("3", "many"), true),
    (over.replace("5", "4"), true),
    (over.replace("5", "6"), false),
    (over.replace("3", "2").replace("5", "4"), false),
    (over.replace("Ann", "Ben"), false),
  )
  expect warnings(records.parse(earlier, ""), records.parse(over, "")).join("")
    == if is_worse { "Ave: 5 out, but only 3 owned" } else { "" }
}
