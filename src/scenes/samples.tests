// The repertoires, and the edits to them, that several subjects use.

pub const ave = "title: Ave verum\ncomposer: Bird\nid: a\n"
pub const locus = "title: Locus iste\ncomposer: Bruckner\nid: b\n"
pub const original = "{locus}\n{ave}"

// These put Locus, Ave, Mass into the orders Ave, Locus, Mass and Mass, Locus, Ave.
pub const mass = "title: Mass\nid: c\n"
pub const ann_sorts = "{original}>{ave}\n{locus}"
pub const ben_sorts = "{mass}>;{locus}>{mass}\n{locus}"

pub const new_piece = "title: Mass\ncomposer: Hayden\nvoices: SATB\n"

// What a librarian might do to the new piece. Any two of them can be made in either order.
pub table Edit | step: Str {
  retitle      | "title: Mass>title: Missa"
  correct      | "Hayden>Haydn"
  lend         | "voices>borrowed: Cy\nvoices"
  delete       | "drop SATB"
}

pub const lamb = "title: The Lamb\ncomposer: Tavener\nid: c\n"
pub const zadok = "title: Zadok\ncomposer: Handel\nid: d\n"
pub const four_pieces = "{ave}\n{locus}\n{lamb}\n{zadok}"

pub const add_gloria = "id: d>id: d\n\ntitle: Gloria"

pub const byrds_loans = "borrowed: Ann, 2 copies\nborrowed: Ben, 1 copy\n"

pub const library = """
  title: Ave verum
  composer: Byrd
  copies: 40
  {byrds_loans}id: a

  title: Ave verum
  composer: Mozart
  copies: 5
  id: m

  title: The Lamb
  borrowed: the altos
  borrowed: Lee, Jo, 1
  borrowed: ann, 1 copy
  borrowed: LEE,  Jo, 2 copies
  id: c

  title: Zadok
  id: d

  """

pub const mozart = "title: Ave verum\ncomposer: Mozart\ncopies: 5\nborrowed: Ben, 2 copies\nid: m\n"

pub const namesakes = """
  title: Ave verum
  composer: Byrd
  copies: 40
  {byrds_loans}id: a

  title: Zadok
  id: d

  {mozart}
  title: AVE VERUM
  id: e

  """

pub const respell_ann = "Ann, 2>Anne, 2"
