// Gives the real main a sheet of joins, on a simulated machine.
import server/scenarios { CommandResult, read_file, run_command, write_file }
import ./main
import ./samples { expect_same_files, header, lost_to_formula }

const sheet_header = "word,meaning,students,meanings,to_word,to_meaning\n"

fn with_files(files: [(Str, Text)], scene: fn()) {
  scenarios.run(main.main, autostart: false, () => {
    for (path, contents) in files { write_file(path, contents) }
    scene()
  })
}

fn run_import(out: Str = "results", sheet: Str = "joins.csv") -> CommandResult {
  run_command("decks --out {out} --start 2027-03-02 --daily-limit 1 --joins {sheet}")
}

fn rows_of(file: Str) -> List<Text> {
  text = read_file("results/{file}.csv") else panic("that file is written")
  text.lines()[1..].map(line => copy line)
}

test "a joined word has one box, from its weakest card, and all its hints" with scenarios {
  mina = """
    bank,은행,listening,40,2027-03-02,돈
    bank,은행,reading,40,2027-03-02,
    bank,은행(금융),recall,1,2027-03-02,돈
    bank,둑,recall,8,2027-03-02,강

    """

  sheet = sheet_header + "bank,둑,1,3,,\nbank,은행,1,3,,은행\nbank,은행(금융),2,3,,은행\n"
  jun = "bank,은행(금융),recall,8,2027-03-05,\n"
  with_files(
    [("decks/Jun.csv", header + jun), ("decks/Mina.csv", header + mina), ("joins.csv", sheet)],
    () => {
      expect run_import() == CommandResult {
        stdout: """
          Students: 2
          Words in the class deck: 2
          Spellings with several meanings: 1
          Box intervals in days: 1,3,7,14,30
          Reviews: 3
          Reviews of words that lacked a skill: 2
          Postponed reviews: 1
          Longest postponement in days: 1
          Lost hints: 2
          Joined words: 1
          Unused joins: 0

          """,
      }

      expect rows_of("deck") == ["1,bank,둑,1", "2,bank,은행,2"]
      expect rows_of("progress") == [
        "Jun,2,bank,은행,3,7,2027-03-05,listening reading",
        "Mina,1,bank,둑,3,7,2027-03-03,listening reading",
        "Mina,2,bank,은행,1,1,2027-03-02,",
      ]
      expect rows_of("lost_hints")
        == ["Mina,1,bank,둑,recall,강", "Mina,2,bank,은행,listening recall,돈"]
      expect rows_of("joins")
        == ["bank,둑,1,2,,", "bank,은행,1,2,,", "bank,은행(금융),2,2,bank,은행"]
      expect read_file("joins.csv") == sheet
    },
  )
}

test "joins pass through unused ones, to a target that needn't be on a card" with scenarios {
  jun = """
    colour,색깔,recall,3,2027-03-03,
    recieve,받다,recall,8,2027-03-04,
    colour,물들이다,recall,8,2027-03-06,

    """

  rows = """
    color,색깔,,,,색
    COLOUR,색깔,,,color,
    color,빛깔,,,,색깔
    recieve,받다,,,receive,
    grey,회색,,,gray,
    Grey,회색,,,gray,회색

    """

  mina = "color,색,reading,20,2027-03-03,\ncolor,빛깔,recall,2,2027-03-03,\n"
  files: List<(Str, Text)> = [
    ("decks/Jun.csv", header + jun),
    ("decks/Mina.csv", header + mina),
    ("joins.csv", sheet_header + rows),
  ]
  with_files(files, () => {
    expect run_import() == CommandResult {
      stdout: """
        Students: 2
        Words in the class deck: 3
        Spellings with several meanings: 0
        Box intervals in days: 1,3,7,14,30
        Reviews: 4
        Reviews of words that lacked a skill: 4
        Postponed reviews: 0
        Longest postponement in days: 0
        Lost hints: 0
        Joined words: 3
        Unused joins: 2

        """,
    }

    expect rows_of("deck") == ["1,color,색,2", "2,colour,물들이다,1", "3,receive,받다,1"]
    expect rows_of("joins") == [
      "color,빛깔,1,1,color,색",
      "color,색,1,1,,",
      "color,색깔,0,1,color,색",
      "colour,물들이다,1,1,,",
      "colour,색깔,1,1,color,색",
      "grey,회색,0,0,gray,회색",
      "recieve,받다,1,0,receive,받다",
    ]
  })
}

test "a sheet from Excel is read, and the new one can be given back" with scenarios {
  deck = """
    word,meaning,skill,interval_days,due,hint,tag
    January,1월,recall,8,2027-03-04,,month
    January,일월,reading,3,2027-03-03,,
    -able,～할 수 있는,recall,8,2027-03-05,,
    -ible,~할 수 있는,recall,8,2027-03-05,,
    'tis,그것은,recall,8,2027-03-06,,
    it is,그것은,recall,8,2027-03-06,,
    tis,그것은,recall,8,2027-03-07,,

    """

  sheet = "\u{feff}To_Meaning,TO_WORD,note,Meaning,Word\r\n'1월,,checked,일월,january\r\n,,,,\r\n"
    + ",'-able,,∼할 수 있는,'-ible\r\n,it is,,그것은,'tis\r\n제1월,,,1월,Jan\r\n"
  with_files([("decks/Mina.csv", deck), ("joins.csv", sheet)], () => {
    first = run_import()
    expect first == CommandResult {
      stdout: """
        Students: 1
        Words in the class deck: 4
        Spellings with several meanings: 0
        Box intervals in days: 1,3,7,14,30
        Reviews: 4
        Reviews of words that lacked a skill: 4
        Postponed reviews: 0
        Longest postponement in days: 0
        Lost hints: 0
        Joined words: 3
        Unused joins: 1
        Ignored columns: tag

        """,
    }

    expect run_import("again", "results/joins.csv") == first
    expect_same_files("results", "again")
  })
}

const banks = """
  bank,은행,recall,8,2027-03-05,
  bank,둑,recall,1,2027-03-02,
  bank,제방,recall,3,2027-03-03,

  """

fn expect_refused(exit_code: Int, messages: [Str]) {
  stderr = messages.map(message => "classboxes: {message}\n").join("")
  expect run_import() == CommandResult { exit_code, stderr }
  expect read_file("results/deck.csv") is none
}

test "a sheet with a mistake is refused, and nothing is written" with scenarios {
  (rows, problem) = each(
    (
      "bank,제방,,,,둑\ngrey,회색,,,gray,\ngray,회색,,,Grey,\n",
      "line 3: this join is part of a loop",
    ),
    (
      "bank,제방,,,,둑\nBank,제방,,,,은행\n",
      "line 3: line 2 sends the same word to a different target",
    ),
    (
      "bank,둑,,,,??\nbank,은행,,,,??\n",
      "line 2: to_meaning has ?? and no Hangul; save the original again as \"CSV UTF-8\"",
    ),
    ("able,~할 수 있는,,,#NAME?,\n", "line 2: to_word {lost_to_formula}"),
  )

  with_files([("decks/Mina.csv", header + banks), ("joins.csv", sheet_header + rows)], () => {
    expect_refused(1, ["joins.csv: {problem}"])
  })
}

test "a deck's mistake is reported whether or not the sheet has one too" with scenarios {
  with_files([("decks/Mina.csv", header + "pear,,recall,0,,"), ("joins.csv", sheet_header)], () => {
    in_deck = "Mina.csv: line 2: meaning can't be blank"
    expect_refused(1, [in_deck])
    write_file("joins.csv", sheet_header + ",배,,,,")
    expect_refused(1, [in_deck, "joins.csv: line 2: word can't be blank"])
  })
}

test "a sheet that can't be read is exit 2" with scenarios {
  with_files([("decks/Mina.csv", header + banks)], () => {
    expect_refused(2, ["joins.csv: no such file or folder"])
  })
}

test "the given sheet isn't replaced by importing into its folder" with scenarios {
  with_files([("decks/Mina.csv", header + banks), ("results/joins.csv", sheet_header)], () => {
    expect run_import(sheet: "results/joins.csv").exit_code == 3
    expect read_file("results/joins.csv") == sheet_header
  })
}

test "a second sheet is refused, and nothing is written" with scenarios {
  files: List<(Str, Text)> = [
    ("decks/Mina.csv", header + "colour,색,recall,1,2027-03-03,\ngrey,회색,recall,1,2027-03-03,\n"),
    ("first.csv", sheet_header + "colour,색,,,color,\n"),
    ("second.csv", sheet_header + "grey,회색,,,gray,\n"),
  ]
  with_files(files, () => {
    second = each("--joins second.csv", "--joins=second.csv", "--joins first.csv")
    expect run_import(sheet: "first.csv {second}") == CommandResult {
      exit_code: 2,
      stderr: "classboxes: --joins: give only one sheet, with all the joins in it (see --help)\n",
    }

    expect read_file("results/deck.csv") is none
  })
}

test "a sheet or a folder whose name is --joins isn't a second sheet" with scenarios {
  with_files([("--joins/Mina.csv", header + banks), ("--joins=x", sheet_header)], () => {
    expect run_command(
      "--out out --start 2027-03-02 --daily-limit 1 --joins=--joins=x -- --joins"
    ).exit_code == 0
  })
}
