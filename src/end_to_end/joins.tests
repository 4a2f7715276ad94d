// Gives the command a sheet of joins.
import server/scenarios { read_file, run_command, write_file }
import ../fixtures { lost_hangul, lost_to_formula }
import ./harness {
  File, JoinCounts, Summary, deck, expect_imported, expect_refused, expect_same_files, rows_of,
  run_import, sample_decks, with_files,
}

fn sheet(rows: Str, path: Str = "joins.csv") -> File {
  File(path, "word,meaning,students,meanings,to_word,to_meaning\n{rows}")
}

test "joining harbour to harbor in the sample makes one word that both students have"
    with scenarios {
  with_files(sample_decks() + [sheet("harbour,항구,1,1,harbor,\n")], () => {
    expect_imported(run_import("--joins joins.csv", limit: 2), Summary {
      students: 2,
      words: 4,
      shared_spellings: 1,
      reviews: 6,
      lacking_a_skill: 2,
      postponed: 2,
      longest_delay: 3,
      lost_hints: 3,
      joins: JoinCounts { joined: 1, unused: 0 },
    })

    expect rows_of("deck")
      == ["1,bank,둑,1", "2,bank,은행,2", "3,harbor,항구,2", "4,seagull,갈매기,1"]
  })
}

test "a joined word has one box, from its weakest card, and all its hints" with scenarios {
  mina = """
    bank,은행,listening,40,2027-03-02,돈
    bank,은행,reading,40,2027-03-02,
    bank,은행(금융),recall,1,2027-03-02,돈
    bank,둑,recall,8,2027-03-02,강

    """

  given = sheet("bank,둑,1,3,,\nbank,은행,1,3,,은행\nbank,은행(금융),2,3,,은행\n")
  jun = "bank,은행(금융),recall,8,2027-03-05,\n"
  with_files([deck("Jun", jun), deck("Mina", mina), given], () => {
    expect_imported(run_import("--joins joins.csv", limit: 1), Summary {
      students: 2,
      words: 2,
      shared_spellings: 1,
      reviews: 3,
      lacking_a_skill: 2,
      postponed: 1,
      longest_delay: 1,
      lost_hints: 2,
      joins: JoinCounts { joined: 1, unused: 0 },
    })

    expect rows_of("deck") == ["1,bank,둑,1", "2,bank,은행,2"]
    expect rows_of("progress") == [
      "Jun,2,bank,은행,3,7,2027-03-05,listening reading",
      "Mina,1,bank,둑,3,7,2027-03-03,listening reading",
      "Mina,2,bank,은행,1,1,2027-03-02,",
    ]
    expect rows_of("lost_hints")
      == ["Mina,1,bank,둑,recall,강", "Mina,2,bank,은행,listening recall,돈"]
    expect rows_of("joins") == ["bank,둑,1,2,,", "bank,은행,1,2,,", "bank,은행(금융),2,2,bank,은행"]
    expect read_file(given.path) == given.contents
  })
}

test "joins pass through unused ones, to a target that needn't be on a card" with scenarios {
  jun = """
    colour,색깔,recall,3,2027-03-03,
    recieve,받다,recall,8,2027-03-04,
    colour,물들이다,recall,8,2027-03-06,

    """

  rows = """
    color,색깔,,,,색
    COLOUR,색깔,,,color,
    color,빛깔,,,,색깔
    recieve,받다,,,receive,
    grey,회색,,,gray,
    Grey,회색,,,gray,회색

    """

  mina = "color,색,reading,20,2027-03-03,\ncolor,빛깔,recall,2,2027-03-03,\n"
  with_files([deck("Jun", jun), deck("Mina", mina), sheet(rows)], () => {
    expect_imported(run_import("--joins joins.csv", limit: 1), Summary {
      students: 2,
      words: 3,
      reviews: 4,
      lacking_a_skill: 4,
      joins: JoinCounts { joined: 3, unused: 2 },
    })

    expect rows_of("deck") == ["1,color,색,2", "2,colour,물들이다,1", "3,receive,받다,1"]
    expect rows_of("joins") == [
      "color,빛깔,1,1,color,색",
      "color,색,1,1,,",
      "color,색깔,0,1,color,색",
      "colour,물들이다,1,1,,",
      "colour,색깔,1,1,color,색",
      "grey,회색,0,0,gray,회색",
      "recieve,받다,1,0,receive,받다",
    ]
  })
}

test "a sheet from Excel is read, and the new one can be given back" with scenarios {
  mina = """
    word,meaning,skill,interval_days,due,hint,tag
    January,1월,recall,8,2027-03-04,,month
    January,일월,reading,3,2027-03-03,,
    -able,～할 수 있는,recall,8,2027-03-05,,
    -ible,~할 수 있는,recall,8,2027-03-05,,
    'tis,그것은,recall,8,2027-03-06,,
    it is,그것은,recall,8,2027-03-06,,
    tis,그것은,recall,8,2027-03-07,,

    """

  from_excel =
    "\u{feff}To_Meaning,TO_WORD,note,Meaning,Word\r\n'1월,,checked,일월,january\r\n,,,,\r\n"
      + ",'-able,,∼할 수 있는,'-ible\r\n,it is,,그것은,'tis\r\n제1월,,,1월,Jan\r\n"
  with_files([File("decks/Mina.csv", mina), File("joins.csv", from_excel)], () => {
    first = run_import("--joins joins.csv", limit: 1)
    expect_imported(first, Summary {
      words: 4,
      reviews: 4,
      lacking_a_skill: 4,
      joins: JoinCounts { joined: 3, unused: 1 },
      ignored_columns: "tag",
    })

    expect run_import("--joins results/joins.csv", out: "again", limit: 1) == first
    expect_same_files("results", "again")
  })
}

test "a sheet names a word that begins with an apostrophe by typing two" with scenarios {
  mina = """
    '90s,90년대,recall,8,2027-03-05,
    90s,90년대,recall,8,2027-03-05,
    nineties,90년대,reading,3,2027-03-04,
    error,#name?,recall,0,,

    """

  given = "word,meaning,to_word,to_meaning\n''90s,'90년대,nineties,\n'90s,90년대,90S,\n"
  with_files([deck("Mina", mina), File("joins.csv", given)], () => {
    expect_imported(run_import("--joins joins.csv"), Summary {
      words: 3,
      reviews: 3,
      lacking_a_skill: 3,
      joins: JoinCounts { joined: 1, unused: 0 },
    })

    expect rows_of("deck") == ["1,90s,90년대,1", "2,error,#name?,1", "3,nineties,90년대,1"]
  })
}

const banks = """
  bank,은행,recall,8,2027-03-05,
  bank,둑,recall,1,2027-03-02,
  bank,제방,recall,3,2027-03-03,

  """

test "a sheet with a mistake is refused, and nothing is written" with scenarios {
  (rows, problem) = each(
    (
      "bank,제방,,,,둑\ngrey,회색,,,gray,\ngray,회색,,,Grey,\n",
      "line 3: this join is part of a loop",
    ),
    (
      "bank,제방,,,,둑\nBank,제방,,,,은행\n",
      "line 3: line 2 sends the same word to a different target",
    ),
    ("bank,둑,,,,??\nbank,은행,,,,??\n", "line 2: to_meaning {lost_hangul}"),
    ("able,~할 수 있는,,,#NAME?,\n", "line 2: to_word {lost_to_formula}"),
  )

  with_files([deck("Mina", banks), sheet(rows)], () => {
    expect_refused(run_import("--joins joins.csv"), 1, ["joins.csv: {problem}"])
  })
}

test "a deck's mistake is reported whether or not the sheet has one too" with scenarios {
  with_files([deck("Mina", "pear,,recall,0,,"), sheet("")], () => {
    in_deck = "Mina.csv: line 2: meaning can't be blank"
    expect_refused(run_import("--joins joins.csv"), 1, [in_deck])
    write_file("joins.csv", sheet(",배,,,,").contents)
    expect_refused(run_import("--joins joins.csv"), 1, [
      in_deck,
      "joins.csv: line 2: word can't be blank",
    ])
  })
}

test "a sheet that can't be read is exit 2, even if a deck has a mistake" with scenarios {
  with_files([deck("Mina", each(banks, "pear,,recall,0,,"))], () => {
    expect_refused(run_import("--joins joins.csv"), 2, ["joins.csv: no such file or folder"])
  })
}

test "a folder with no decks is reported before any mistake in the sheet" with scenarios {
  with_files([File("decks/.hidden", ""), sheet(",배,,,,")], () => {
    expect_refused(run_import("--joins joins.csv"), 2, ["decks: it has no decks"])
  })
}

test "the given sheet isn't replaced by importing into its folder" with scenarios {
  given = sheet("", path: "results/joins.csv")
  with_files([deck("Mina", banks), given], () => {
    expect run_import("--joins {given.path}").exit_code == 3
    expect read_file(given.path) == given.contents
  })
}

test "a second sheet is refused, and nothing is written" with scenarios {
  files = [
    deck("Mina", "colour,색,recall,1,2027-03-03,\ngrey,회색,recall,1,2027-03-03,\n"),
    sheet("colour,색,,,color,\n", path: "first.csv"),
    sheet("grey,회색,,,gray,\n", path: "second.csv"),
  ]
  with_files(files, () => {
    second = each("--joins second.csv", "--joins=second.csv", "--joins first.csv")
    expect_refused(run_import("--joins first.csv {second}"), 2, [
      "--joins: give only one sheet, with all the joins in it (see --help)",
    ])
  })
}

test "a sheet or a folder whose name is --joins isn't a second sheet" with scenarios {
  mina = File { ..deck("Mina", banks), path: "--joins/Mina.csv" }
  with_files([mina, sheet("", path: "--joins=x")], () => {
    expect run_command(
      "--out out --start 2027-03-02 --daily-limit 1 --joins=--joins=x -- --joins"
    ).exit_code == 0
  })
}
