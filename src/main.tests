// These tests run the real main on a simulated machine.
import server/scenarios { check_all_or_nothing, check_concurrent, read_file, run_command }
import ./end_to_end/harness {
  File, Summary, deck, expect_imported, expect_refused, expect_same_files, headings_of, rows_of,
  run_import, sample_decks, with_files,
}
import ./fixtures { header, lost_characters, lost_to_formula }

test "imports the sample decks" with scenarios {
  with_files(sample_decks(), () => {
    expect_imported(run_import(limit: 2), Summary {
      students: 2,
      words: 4,
      shared_spellings: 1,
      reviews: 5,
      lacking_a_skill: 1,
      postponed: 2,
      longest_delay: 3,
      lost_hints: 3,
    })

    expect headings_of("progress")
      == "student,word_id,word,meaning,box,interval_days,due,missing_skills"
    expect rows_of("progress") == [
      "민지,1,bank,둑,1,1,2027-03-02,",
      "민지,2,bank,은행,3,7,2027-03-02,",
      "민지,3,harbor,항구,5,30,2027-03-03,",
      "준호,2,bank,은행,1,1,2027-03-02,",
      "준호,4,seagull,갈매기,4,14,2027-03-08,listening",
    ]
  })
}

test "the summary names the columns that were ignored" with scenarios {
  a = File("decks/a.csv", "ease,memo," + header + "2.5,fruit,pear,배,recall,0,,")
  b = File("decks/b.csv", "Memo," + header + "boat,ship,배,recall,0,,")
  with_files(sample_decks() + [a, b], () => {
    expect run_import(limit: 2).stdout.ends_with("\nIgnored columns: ease, memo\n")
  })
}

test "a student whose name looks like a date keeps it in a teacher's files" with scenarios {
  with_files(sample_decks() + [deck("Jun2", "pear,배,recall,1,2027-03-01,fruit")], () => {
    expect run_import(limit: 2).exit_code == 0
    expect rows_of(each("postponements", "lost_hints"))[0].contains("'Jun2")
  })
}

test "nothing is written unless every deck can be imported" with scenarios {
  bad_files = [deck("a", "pear,,recall,0,,"), File("decks/b\u{1b}.txt", "")]
  with_files(sample_decks() + bad_files, () => {
    expect_refused(run_import(), 1, [
      "a.csv: line 2: meaning can't be blank",
      "b\\x1b.txt: a deck must be a file named STUDENT.csv",
    ])
  })
}

test "a deck whose Hangul was saved as question marks is refused" with scenarios {
  mina = "bat,??,recall,40,2027-03-20,\nbat,??,recall,1,2027-03-02,\n"
  with_files([deck("Jun", "ant,개미,recall,8,2027-03-05,\n"), deck("Mina", mina)], () => {
    expect_refused(run_import(), 1, [
      "Mina.csv: line 2: meaning has ?? and no Hangul; save the original again as \"CSV UTF-8\"",
    ])
  })
}

test "a deck whose meanings were lost is refused, and they don't become one word" with scenarios {
  (lost, problem) = each(("\u{fffd}\u{fffd}", lost_characters), ("#NAME?", lost_to_formula))
  rows = "bank,{lost},reading,30,2027-03-20,\nbank,{lost},recall,1,2027-03-03,\n"
  with_files([deck("Mina", rows)], () => {
    expect_refused(run_import(), 1, ["Mina.csv: line 2: meaning {problem}"])
  })
}

test "lost text in a hint or another column doesn't stop an import" with scenarios {
  rows = """
    #NAME?,ant,개미,recall,1,2027-03-03,#NAME?
    \u{fffd},bee,벌,recall,1,2027-04-20,\u{fffd}\u{fffd}

    """

  with_files([File("decks/Mina.csv", "note," + header + rows)], () => {
    run = run_import(limit: 1)
    expect run.exit_code == 0 and run.stdout.ends_with("Lost hints: 2\nIgnored columns: note\n")
    expect rows_of("lost_hints").map(line => line.replace("\"", ""))
      == ["Mina,1,ant,개미,recall,#NAME?", "Mina,2,bee,벌,recall,\u{fffd}\u{fffd}"]
  })
}

test "a deck where two stray quotes swallow cards is refused" with scenarios {
  rows = """
    ant,개미,recall,8,2027-03-05,"tiny
    bee,벌,recall,1,2027-03-02,
    cat,고양이,recall,3,2027-03-03,about 12"

    """

  with_files([deck("Mina", rows)], () => {
    expect_refused(run_import(), 1, [
      "Mina.csv: line 2: a cell of several lines seems to hold a card; look for a stray \"",
    ])
  })
}

test "a hidden deck is refused" with scenarios {
  rows = "ant,개미,recall,8,2027-03-05,\n"
  with_files([deck("Mina", rows), File("decks/.Jun.CSV", header + rows)], () => {
    expect_refused(run_import(), 1, [
      ".Jun.CSV: it's hidden; take the dot off the start of its name, or move it out of the folder",
    ])
  })
}

test "iCloud's stand-in for a deck is refused" with scenarios {
  stand_in = File("decks/.Jun.csv.icloud", "stand-in\n")
  with_files([deck("Mina", "ant,개미,recall,8,2027-03-05,\n"), stand_in], () => {
    expect_refused(run_import(), 1, [
      ".Jun.csv.icloud: it's only iCloud's stand-in; download the deck, or move it out of the folder",
    ])
  })
}

test "what only resembles damage is imported" with scenarios {
  rows = """
    question mark,?,recall,8,2027-03-05,??
    what,뭐라고??,recall,3,2027-03-03,"weak at
    listening, reading"
    bee,벌,recall,1,2027-03-02,"test, listening, 12"

    """

  hidden = ["._Mina.csv", ".DS_Store", ".~lock.Mina.csv#"].map(name => File("decks/{name}", "x\n"))
  with_files(hidden + [deck("Mina", rows)], () => {
    expect_imported(run_import(limit: 5), Summary {
      words: 3,
      reviews: 3,
      lacking_a_skill: 3,
      lost_hints: 3,
    })
  })
}

test "look-alike tildes and apostrophes, or a pasted U+FFFC, don't split a word" with scenarios {
  rows = """
    look at,~을 보다,recall,40,2027-03-20,
    look at,～을 보다,listening,1,2027-03-02,
    look at,∼을 보다\u{fffc},reading,8,2027-03-04,
    don't,하지 마,recall,40,2027-03-20,
    don`t,하지 마,listening,3,2027-03-03,
    don´t,하지 마,reading,8,2027-03-04,

    """

  jun = "look at,〜을 보다,recall,8,2027-03-05,\n"
  with_files([deck("Jun", jun), deck("Mina", rows)], () => {
    expect_imported(run_import(limit: 5), Summary {
      students: 2,
      words: 2,
      reviews: 3,
      lacking_a_skill: 1,
    })

    expect rows_of("progress") == [
      "Jun,2,look at,~을 보다,3,7,2027-03-05,listening reading",
      "Mina,1,don't,하지 마,2,3,2027-03-03,",
      "Mina,2,look at,~을 보다,1,1,2027-03-02,",
    ]
  })
}

test "a joiner or a selector doesn't split a word, but one inside an emoji counts" with scenarios {
  rows = """
    goin’\u{fe0f},가는,reading,30,2027-03-20,
    goin'\u{fe0f},가는,recall,1,2027-03-03,
    goin',가는,listening,8,2027-03-05,
    ｃａｔ\u{fe0f},고양이,reading,30,2027-03-20,
    cat\u{fe0f},고양이,recall,1,2027-03-03,
    cat,고양이,listening,8,2027-03-05,
    x–\u{200d}ray,엑스선,reading,30,2027-03-20,
    x-\u{200d}ray,엑스선,recall,1,2027-03-03,
    x-ray,엑스선,listening,8,2027-03-05,
    ph\u{1edf}\u{200d},쌀국수,reading,30,2027-03-20,
    pho\u{31b}\u{309}\u{200d},쌀국수,recall,1,2027-03-03,
    ph\u{1edf},쌀국수,listening,8,2027-03-05,
    short i,\u{439}\u{200d},reading,30,2027-03-20,
    short i,\u{438}\u{306}\u{200d},recall,1,2027-03-03,
    unequal,\u{2260}\u{fe0f},reading,30,2027-03-20,
    unequal,=\u{338}\u{fe0f},recall,1,2027-03-03,
    teacher,👩\u{200d}🏫,reading,30,2027-03-20,
    teacher,👩🏫,recall,1,2027-03-03,

    """

  with_files([deck("Mina", rows)], () => {
    expect run_import().exit_code == 0
    expect rows_of("progress") == [
      "Mina,1,cat,고양이,1,1,2027-03-03,",
      "Mina,2,goin',가는,1,1,2027-03-03,",
      "Mina,3,ph\u{1edf},쌀국수,1,1,2027-03-03,",
      "Mina,4,short i,\u{439}\u{200d},1,1,2027-03-03,listening",
      "Mina,5,teacher,👩\u{200d}🏫,5,30,2027-03-20,listening recall",
      "Mina,6,teacher,👩🏫,1,1,2027-03-03,listening reading",
      "Mina,7,unequal,\u{2260},1,1,2027-03-03,listening",
      "Mina,8,x-ray,엑스선,1,1,2027-03-03,",
    ]
  })
}

test "the Hangul filler U+1160 is a space" with scenarios {
  rows = """
    ice\u{1160}cream,아이스크림,reading,30,2027-03-20,
    ice cream,아이스크림,recall,1,2027-03-03,
    ice\u{3164}cream,아이스크림,listening,8,2027-03-05,
    house,큰\u{1160}집,reading,30,2027-03-20,
    house,큰집,recall,1,2027-03-03,

    """

  with_files([deck("Mina", rows)], () => {
    expect run_import().exit_code == 0
    expect rows_of("progress") == [
      "Mina,1,house,큰 집,5,30,2027-03-20,listening recall",
      "Mina,2,house,큰집,1,1,2027-03-03,listening reading",
      "Mina,3,ice cream,아이스크림,1,1,2027-03-03,",
    ]
  })
}

test "was_due is the date in the old deck, or blank, and wanted is the day that was put off"
    with scenarios {
  rows = "ant,개미,recall,1,2027-03-03,\nbee,벌,recall,1,2027-04-20,\n"
  jun = "ant,개미,recall,0,,\nbee,벌,recall,0,,\n"
  with_files([deck("Jun", jun), deck("Mina", rows)], () => {
    expect run_import(limit: 1).stdout
      .contains("Postponed reviews: 2\nLongest postponement in days: 1\n")
    expect headings_of("postponements")
      == "student,word_id,word,meaning,box,was_due,wanted,new_due,days,reason"
    expect rows_of("postponements") == [
      "Jun,2,bee,벌,1,,2027-03-02,2027-03-03,1,daily_limit",
      "Mina,2,bee,벌,1,2027-04-20,2027-03-03,2027-03-04,1,daily_limit",
    ]
  })
}

test "reviews that don't fit in the calendar are refused" with scenarios {
  with_files(sample_decks(), () => {
    run = run_import(start: "9999-12-31", limit: 2)
    expect_refused(run, 1, ["민지: the reviews would run past 9999-12-31"])
  })
}

test "wrong options are refused" with scenarios {
  with_files(sample_decks() + [File("empty/.hidden", "")], () => {
    expect_refused(run_import(decks: "missing"), 2, ["missing: no such file or folder"])
    expect_refused(run_import(decks: "empty"), 2, ["empty: it has no decks"])
    expect_refused(run_import(out: each("decks", "decks/out")), 2, [
      "--out can't be inside the folder of old decks",
    ])
    expect_refused(run_import(limit: 0), 2, ["--daily-limit: must be at least 1 (see --help)"])
    expect_refused(run_import("--boxes 3,1"), 2, [
      "--boxes must be days that rise from at least 1, such as 1,3,7 (see --help)",
    ])
  })
}

// What it means to give an option twice, once with each value.
table Repeat  | first: Str   | second: Str  | same_as: Str? {
  out         | "unused"     | "twice"      | "once"
  start       | "2027-04-01" | "2027-03-01" | "2027-03-01"
  daily_limit | "9"          | "1"          | "1"
  boxes       | "2,20"       | "1,5"        | "1,5"
  joins       | "a.csv"      | "b.csv"      | none
  days_off    | "tue"        | "wed"        | "tue,wed"
}

fn Repeat.option(self) -> Text { "--" + @name.replace("_", "-") }

test "every option has a rule for being given twice" with scenarios {
  with_files(sample_decks(), () => {
    listed = run_command("--help").stdout.lines().filter_map(line => line.words().first())
    expect listed.filter(word => word.starts_with("--")).join(" ")
      == Repeat.all.map(repeat => repeat.option()).join(" ")
  })
}

test "lists of days off add up, a second sheet is refused, and otherwise the last value counts"
    with scenarios {
  repeat = each(Repeat.all)
  option = repeat.option()
  sheets = ["a.csv", "b.csv"].map(path => File(path, "word,meaning,to_word,to_meaning\n"))
  with_files(sample_decks() + sheets, () => {
    twice = run_import("{option} {repeat.first} {option} {repeat.second}", out: "twice", limit: 2)
    if repeat.same_as is some(value) {
      expect twice == run_import("{option} {value}", out: "once", limit: 2)
      expect_same_files("twice", "once")
    } else {
      expect twice.exit_code == 2 and twice.stderr.contains(option)
      expect read_file("twice/deck.csv") is none
    }
  })
}

test "earlier results are never replaced" with scenarios {
  with_files(sample_decks() + [File("out/deck.csv", "earlier")], () => {
    expect_refused(run_import(out: "out"), 3, ["out: it already exists"])
    expect read_file("out/deck.csv") == "earlier"
  })
}

const sample_import = "decks --out out --start 2027-03-02 --daily-limit 2"

test "whatever fails, the results appear all together or not at all" with scenarios {
  with_files(sample_decks(), () => check_all_or_nothing(sample_import))
}

test "two imports into one folder never mix their files" with scenarios {
  other_import = "decks --out out --start 2027-04-01 --daily-limit 1 --boxes 2,20"
  with_files(sample_decks(), () => {
    check_concurrent(sample_import, other_import, busy: ["in progress"])
  })
}
