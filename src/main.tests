// These tests run the real main on a simulated machine.
import server/scenarios {
  CommandResult, check_all_or_nothing, check_concurrent, read_file, run_command, write_file,
}
import ./samples { expect_same_files, header, lost_characters, lost_to_formula }

const minji: [u8] = embed "../sample/민지.csv"
const junho: [u8] = embed "../sample/준호.csv"
const limits = "--start 2027-03-02 --daily-limit 2"

fn with_sample(scene: fn()) {
  files: List<(Str, [u8])> = [("decks/민지.csv", minji), ("decks/준호.csv", junho)]
  scenarios.run(main, autostart: false, files: files, scene)
}

fn lines_of(path: Str) -> List<Text> {
  text = read_file(path) else panic("{path} is written")
  text.lines().map(line => copy line)
}

fn refusal(exit_code: Int, message: Str) -> CommandResult {
  CommandResult { exit_code, stderr: "classboxes: {message}\n" }
}

// Imports a folder of these files, and expects it to be refused with nothing written.
fn expect_refused(files: [(Str, Text)], message: Str) {
  scenarios.run(main, autostart: false, () => {
    for (name, contents) in files { write_file("decks/{name}", contents) }
    expect run_command("decks --out out {limits}") == refusal(1, message)
    expect read_file("out/deck.csv") is none
  })
}

test "imports the sample decks" with scenarios {
  with_sample(() => {
    expect run_command("decks --out out {limits}") == CommandResult {
      stdout: """
        Students: 2
        Words in the class deck: 4
        Spellings with several meanings: 1
        Box intervals in days: 1,3,7,14,30
        Reviews: 5
        Reviews of words that lacked a skill: 1
        Postponed reviews: 2
        Longest postponement in days: 3
        Lost hints: 3

        """,
    }

    expect lines_of("out/progress.csv") == [
      "student,word_id,word,meaning,box,interval_days,due,missing_skills",
      "민지,1,bank,둑,1,1,2027-03-02,",
      "민지,2,bank,은행,3,7,2027-03-02,",
      "민지,3,harbor,항구,5,30,2027-03-03,",
      "준호,2,bank,은행,1,1,2027-03-02,",
      "준호,4,seagull,갈매기,4,14,2027-03-08,listening",
    ]
  })
}

test "the summary names the columns that were ignored" with scenarios {
  with_sample(() => {
    write_file("decks/a.csv", "ease,memo," + header + "2.5,fruit,pear,배,recall,0,,")
    write_file("decks/b.csv", "Memo," + header + "boat,ship,배,recall,0,,")
    expect run_command("decks --out out {limits}").stdout
      .ends_with("\nIgnored columns: ease, memo\n")
  })
}

test "a student whose name looks like a date keeps it in a teacher's files" with scenarios {
  with_sample(() => {
    write_file("decks/Jun2.csv", header + "pear,배,recall,1,2027-03-01,fruit")
    expect run_command("decks --out out {limits}").exit_code == 0
    expect lines_of("out/{each("postponements", "lost_hints")}.csv")[1].contains("'Jun2")
  })
}

test "nothing is written unless every deck can be imported" with scenarios {
  with_sample(() => {
    write_file("decks/a.csv", header + "pear,,recall,0,,")
    write_file("decks/b\u{1b}.txt", "")
    expect run_command("decks --out out {limits}") == CommandResult {
      exit_code: 1,
      stderr: "classboxes: a.csv: line 2: meaning can't be blank\n"
        + "classboxes: b\\x1b.txt: a deck must be a file named STUDENT.csv\n",
    }

    expect read_file("out/deck.csv") is none
  })
}

test "a deck whose Hangul was saved as question marks is refused" with scenarios {
  expect_refused(
    [
      ("Jun.csv", header + "ant,개미,recall,8,2027-03-05,\n"),
      ("Mina.csv", header + "bat,??,recall,40,2027-03-20,\nbat,??,recall,1,2027-03-02,\n"),
    ],
    "Mina.csv: line 2: meaning has ?? and no Hangul; save the original again as \"CSV UTF-8\"",
  )
}

test "a deck whose meanings were lost is refused, and they don't become one word" with scenarios {
  (lost, problem) = each(("\u{fffd}\u{fffd}", lost_characters), ("#NAME?", lost_to_formula))
  rows = "bank,{lost},reading,30,2027-03-20,\nbank,{lost},recall,1,2027-03-03,\n"
  expect_refused([("Mina.csv", header + rows)], "Mina.csv: line 2: meaning {problem}")
}

test "lost text in a hint or another column doesn't stop an import" with scenarios {
  rows = """
    #NAME?,ant,개미,recall,1,2027-03-03,#NAME?
    \u{fffd},bee,벌,recall,1,2027-04-20,\u{fffd}\u{fffd}

    """

  scenarios.run(main, autostart: false, () => {
    write_file("decks/Mina.csv", "note," + header + rows)
    run = run_command("decks --out out --start 2027-03-02 --daily-limit 1")
    expect run.exit_code == 0 and run.stdout.ends_with("Lost hints: 2\nIgnored columns: note\n")
    expect lines_of("out/lost_hints.csv")[1..].map(line => line.replace("\"", ""))
      == ["Mina,1,ant,개미,recall,#NAME?", "Mina,2,bee,벌,recall,\u{fffd}\u{fffd}"]
  })
}

test "a deck where two stray quotes swallow cards is refused" with scenarios {
  rows = """
    ant,개미,recall,8,2027-03-05,"tiny
    bee,벌,recall,1,2027-03-02,
    cat,고양이,recall,3,2027-03-03,about 12"

    """

  expect_refused(
    [("Mina.csv", header + rows)],
    "Mina.csv: line 2: a cell of several lines seems to hold a card; look for a stray \"",
  )
}

test "a hidden deck is refused" with scenarios {
  deck = header + "ant,개미,recall,8,2027-03-05,\n"
  expect_refused(
    [("Mina.csv", deck), (".Jun.CSV", deck)],
    ".Jun.CSV: it's hidden; take the dot off the start of its name, or move it out of the folder",
  )
}

test "iCloud's stand-in for a deck is refused" with scenarios {
  expect_refused(
    [("Mina.csv", header + "ant,개미,recall,8,2027-03-05,\n"), (".Jun.csv.icloud", "stand-in\n")],
    ".Jun.csv.icloud: it's only iCloud's stand-in; download the deck, or move it out of the folder",
  )
}

test "what only resembles damage is imported" with scenarios {
  rows = """
    question mark,?,recall,8,2027-03-05,??
    what,뭐라고??,recall,3,2027-03-03,"weak at
    listening, reading"
    bee,벌,recall,1,2027-03-02,"test, listening, 12"

    """

  scenarios.run(main, autostart: false, () => {
    write_file("decks/Mina.csv", header + rows)
    for name in ["._Mina.csv", ".DS_Store", ".~lock.Mina.csv#"] {
      write_file("decks/{name}", "x\n")
    }

    expect run_command("decks --out out --start 2027-03-02 --daily-limit 5") == CommandResult {
      stdout: """
        Students: 1
        Words in the class deck: 3
        Spellings with several meanings: 0
        Box intervals in days: 1,3,7,14,30
        Reviews: 3
        Reviews of words that lacked a skill: 3
        Postponed reviews: 0
        Longest postponement in days: 0
        Lost hints: 3

        """,
    }
  })
}

test "look-alike tildes and apostrophes, or a pasted U+FFFC, don't split a word" with scenarios {
  rows = """
    look at,~을 보다,recall,40,2027-03-20,
    look at,～을 보다,listening,1,2027-03-02,
    look at,∼을 보다\u{fffc},reading,8,2027-03-04,
    don't,하지 마,recall,40,2027-03-20,
    don`t,하지 마,listening,3,2027-03-03,
    don´t,하지 마,reading,8,2027-03-04,

    """

  scenarios.run(main, autostart: false, () => {
    write_file("decks/Mina.csv", header + rows)
    write_file("decks/Jun.csv", header + "look at,〜을 보다,recall,8,2027-03-05,\n")
    expect run_command("decks --out out --start 2027-03-02 --daily-limit 5") == CommandResult {
      stdout: """
        Students: 2
        Words in the class deck: 2
        Spellings with several meanings: 0
        Box intervals in days: 1,3,7,14,30
        Reviews: 3
        Reviews of words that lacked a skill: 1
        Postponed reviews: 0
        Longest postponement in days: 0
        Lost hints: 0

        """,
    }

    expect lines_of("out/progress.csv")[1..] == [
      "Jun,2,look at,~을 보다,3,7,2027-03-05,listening reading",
      "Mina,1,don't,하지 마,2,3,2027-03-03,",
      "Mina,2,look at,~을 보다,1,1,2027-03-02,",
    ]
  })
}

test "a joiner or a selector doesn't split a word, but one inside an emoji counts" with scenarios {
  rows = """
    goin’\u{fe0f},가는,reading,30,2027-03-20,
    goin'\u{fe0f},가는,recall,1,2027-03-03,
    goin',가는,listening,8,2027-03-05,
    ｃａｔ\u{fe0f},고양이,reading,30,2027-03-20,
    cat\u{fe0f},고양이,recall,1,2027-03-03,
    cat,고양이,listening,8,2027-03-05,
    x–\u{200d}ray,엑스선,reading,30,2027-03-20,
    x-\u{200d}ray,엑스선,recall,1,2027-03-03,
    x-ray,엑스선,listening,8,2027-03-05,
    ph\u{1edf}\u{200d},쌀국수,reading,30,2027-03-20,
    pho\u{31b}\u{309}\u{200d},쌀국수,recall,1,2027-03-03,
    ph\u{1edf},쌀국수,listening,8,2027-03-05,
    short i,\u{439}\u{200d},reading,30,2027-03-20,
    short i,\u{438}\u{306}\u{200d},recall,1,2027-03-03,
    unequal,\u{2260}\u{fe0f},reading,30,2027-03-20,
    unequal,=\u{338}\u{fe0f},recall,1,2027-03-03,
    teacher,👩\u{200d}🏫,reading,30,2027-03-20,
    teacher,👩🏫,recall,1,2027-03-03,

    """

  scenarios.run(main, autostart: false, () => {
    write_file("decks/Mina.csv", header + rows)
    expect run_command("decks --out out --start 2027-03-02 --daily-limit 20").exit_code == 0
    expect lines_of("out/progress.csv")[1..] == [
      "Mina,1,cat,고양이,1,1,2027-03-03,",
      "Mina,2,goin',가는,1,1,2027-03-03,",
      "Mina,3,ph\u{1edf},쌀국수,1,1,2027-03-03,",
      "Mina,4,short i,\u{439}\u{200d},1,1,2027-03-03,listening",
      "Mina,5,teacher,👩\u{200d}🏫,5,30,2027-03-20,listening recall",
      "Mina,6,teacher,👩🏫,1,1,2027-03-03,listening reading",
      "Mina,7,unequal,\u{2260},1,1,2027-03-03,listening",
      "Mina,8,x-ray,엑스선,1,1,2027-03-03,",
    ]
  })
}

test "the Hangul filler U+1160 is a space" with scenarios {
  rows = """
    ice\u{1160}cream,아이스크림,reading,30,2027-03-20,
    ice cream,아이스크림,recall,1,2027-03-03,
    ice\u{3164}cream,아이스크림,listening,8,2027-03-05,
    house,큰\u{1160}집,reading,30,2027-03-20,
    house,큰집,recall,1,2027-03-03,

    """

  scenarios.run(main, autostart: false, () => {
    write_file("decks/Mina.csv", header + rows)
    expect run_command("decks --out out --start 2027-03-02 --daily-limit 20").exit_code == 0
    expect lines_of("out/progress.csv")[1..] == [
      "Mina,1,house,큰 집,5,30,2027-03-20,listening recall",
      "Mina,2,house,큰집,1,1,2027-03-03,listening reading",
      "Mina,3,ice cream,아이스크림,1,1,2027-03-03,",
    ]
  })
}

test "was_due is the date in the old deck, or blank, and wanted is the day that was put off"
    with scenarios {
  rows = "ant,개미,recall,1,2027-03-03,\nbee,벌,recall,1,2027-04-20,\n"
  scenarios.run(main, autostart: false, () => {
    write_file("decks/Mina.csv", header + rows)
    write_file("decks/Jun.csv", header + "ant,개미,recall,0,,\nbee,벌,recall,0,,\n")
    expect run_command("decks --out out --start 2027-03-02 --daily-limit 1").stdout
      .contains("Postponed reviews: 2\nLongest postponement in days: 1\n")
    expect lines_of("out/postponements.csv") == [
      "student,word_id,word,meaning,box,was_due,wanted,new_due,days,reason",
      "Jun,2,bee,벌,1,,2027-03-02,2027-03-03,1,daily_limit",
      "Mina,2,bee,벌,1,2027-04-20,2027-03-03,2027-03-04,1,daily_limit",
    ]
  })
}

test "reviews that don't fit in the calendar are refused" with scenarios {
  with_sample(() => {
    expect run_command("decks --out out --start 9999-12-31 --daily-limit 2")
      == refusal(1, "민지: the reviews would run past 9999-12-31")
  })
}

test "wrong options are refused" with scenarios {
  with_sample(() => {
    write_file("empty/.hidden", "")
    expect run_command("missing --out out {limits}")
      == refusal(2, "missing: no such file or folder")
    expect run_command("empty --out out {limits}") == refusal(2, "empty: it has no decks")
    expect run_command("decks --out {each("decks", "decks/out")} {limits}")
      == refusal(2, "--out can't be inside the folder of old decks")
    expect run_command("decks --out out --start 2027-03-02 --daily-limit 0")
      == refusal(2, "--daily-limit: must be at least 1 (see --help)")
    expect run_command("decks --out out {limits} --boxes 3,1")
      == refusal(2, "--boxes must be days that rise from at least 1, such as 1,3,7 (see --help)")
  })
}

// What it means to give an option twice, once with each value.
table Repeat  | first: Str   | second: Str  | same_as: Str? {
  out         | "unused"     | "twice"      | "once"
  start       | "2027-04-01" | "2027-03-01" | "2027-03-01"
  daily_limit | "9"          | "1"          | "1"
  boxes       | "2,20"       | "1,5"        | "1,5"
  joins       | "a.csv"      | "b.csv"      | none
  days_off    | "tue"        | "wed"        | "tue,wed"
}

fn Repeat.option(self) -> Text { "--" + @name.replace("_", "-") }

test "every option has a rule for being given twice" with scenarios {
  with_sample(() => {
    listed = run_command("--help").stdout.lines().filter_map(line => line.words().first())
    expect listed.filter(word => word.starts_with("--")).join(" ")
      == Repeat.all.map(repeat => repeat.option()).join(" ")
  })
}

test "lists of days off add up, a second sheet is refused, and otherwise the last value counts"
    with scenarios {
  repeat = each(Repeat.all)
  option = repeat.option()
  with_sample(() => {
    for sheet in ["a.csv", "b.csv"] { write_file(sheet, "word,meaning,to_word,to_meaning\n") }
    twice =
      run_command("decks --out twice {limits} {option} {repeat.first} {option} {repeat.second}")
    if repeat.same_as is some(value) {
      expect twice == run_command("decks --out once {limits} {option} {value}")
      expect_same_files("twice", "once")
    } else {
      expect twice.exit_code == 2 and twice.stderr.contains(option)
      expect read_file("twice/deck.csv") is none
    }
  })
}

test "earlier results are never replaced" with scenarios {
  with_sample(() => {
    write_file("out/deck.csv", "earlier")
    expect run_command("decks --out out {limits}") == refusal(3, "out: it already exists")
    expect read_file("out/deck.csv") == "earlier"
  })
}

test "whatever fails, the results appear all together or not at all" with scenarios {
  with_sample(() => check_all_or_nothing("decks --out out {limits}"))
}

test "two imports into one folder never mix their files" with scenarios {
  with_sample(
    () => check_concurrent(
      "decks --out out {limits}",
      "decks --out out --start 2027-04-01 --daily-limit 1 --boxes 2,20",
      busy: ["in progress"],
    )
  )
}
