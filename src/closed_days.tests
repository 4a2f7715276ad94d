// Gives the real main a list of days off, on a simulated machine.
import server/scenarios { CommandResult, read_file, run_command, write_file }
import ./main
import ./samples { header }

fn with_decks(decks: [(Str, Str)], scene: fn()) {
  scenarios.run(main.main, autostart: false, () => {
    for (student, rows) in decks { write_file("decks/{student}.csv", header + rows) }
    scene()
  })
}

fn run_import(start: Str, options: Str, out: Str = "results") -> CommandResult {
  run_command("decks --out {out} --start {start} --daily-limit 20 {options}")
}

fn postponed_rows() -> List<Text> {
  text = read_file("results/postponements.csv") else panic("that file is written")
  text.lines()[1..].map(line => copy line)
}

// Every word in these decks lacks a skill.
data Summary {
  students: Int = 1,
  words: Int,
  reviews: Int,
  postponed: Int,
  longest: Int,
  hints: Int = 0,
}

fn Summary.printed(self, more: Str = "") -> CommandResult {
  CommandResult {
    stdout: """
      Students: {@students}
      Words in the class deck: {@words}
      Spellings with several meanings: 0
      Box intervals in days: 1,3,7,14,30
      Reviews: {@reviews}
      Reviews of words that lacked a skill: {@reviews}
      Postponed reviews: {@postponed}
      Longest postponement in days: {@longest}
      Lost hints: {@hints}
      {more}
      """,
  }
}

test "a weekend's reviews move to Monday, but only with the option" with scenarios {
  mina = """
    ant,개미,recall,8,2027-03-05,
    bee,벌,recall,8,2027-03-06,
    cat,고양이,recall,8,2027-03-07,
    dog,개,recall,8,2027-03-08,

    """

  with_decks([("Mina", mina)], () => {
    expect run_import("2027-03-02", "--days-off sat,sun")
      == Summary { words: 4, reviews: 4, postponed: 2, longest: 2 }.printed()
    expect postponed_rows() == [
      "Mina,2,bee,벌,3,2027-03-06,2027-03-06,2027-03-08,2,day_off",
      "Mina,3,cat,고양이,3,2027-03-07,2027-03-07,2027-03-08,1,day_off",
    ]
    expect run_import("2027-03-02", "", out: "again")
      == Summary { words: 4, reviews: 4, postponed: 0, longest: 0 }.printed()
  })
}

test "holidays lengthen a weekend for every student" with scenarios {
  mina = "ant,개미,recall,14,2027-02-06,\nbee,벌,recall,14,2027-02-15,\n"
  with_decks([("Mina", mina), ("Jun", "ant,개미,recall,14,2027-02-09,\n")], () => {
    expect run_import("2027-02-01", "--days-off 'SUN, 2027-02-09,Sat ,2027-02-08,sun,2026-12-25'")
      == Summary { students: 2, words: 2, reviews: 3, postponed: 2, longest: 4 }.printed()
    expect postponed_rows() == [
      "Jun,1,ant,개미,4,2027-02-09,2027-02-09,2027-02-10,1,day_off",
      "Mina,1,ant,개미,4,2027-02-06,2027-02-06,2027-02-10,4,day_off",
    ]
  })
}

test "the start may be a day off" with scenarios {
  mina = "ant,개미,recall,8,2027-03-01,\nbee,벌,recall,0,,\ncat,고양이,recall,8,2027-03-09,\n"
  with_decks([("Mina", mina)], () => {
    expect run_import("2027-03-06", "--days-off sat,sun")
      == Summary { words: 3, reviews: 3, postponed: 2, longest: 7 }.printed()
    expect postponed_rows() == [
      "Mina,1,ant,개미,3,2027-03-01,2027-03-01,2027-03-08,7,overdue_and_day_off",
      "Mina,2,bee,벌,1,,2027-03-06,2027-03-08,2,day_off",
    ]
  })
}

test "a joined word waits for the only open weekday" with scenarios {
  mina = """
    bank,은행,recall,30,2027-03-20,money
    bank,은행(금융),reading,8,2027-03-07,
    cat,고양이,recall,8,2027-03-06,

    """

  with_decks([("Mina", mina)], () => {
    write_file("joins.csv", "word,meaning,to_word,to_meaning\nbank,은행(금융),,은행\n")
    expect run_import("2027-03-02", "--days-off mon,tue,wed,thu,fri,sun --joins joins.csv")
      == Summary { words: 2, reviews: 2, postponed: 1, longest: 6, hints: 1 }.printed(
        "Joined words: 1\nUnused joins: 0\n"
      )
    expect postponed_rows() == ["Mina,1,bank,은행,3,2027-03-07,2027-03-07,2027-03-13,6,day_off"]
  })
}

test "a wrong list is refused, and nothing is written" with scenarios {
  list = each("mon,tue,wed,thu,fri,sat,SUN", "sat,2027-02-29", "sat,,sun", "", " ", "weekend")
  with_decks([("Mina", "ant,개미,recall,8,2027-03-05,\n")], () => {
    expect run_import("2027-03-02", "--days-off '{list}'") == CommandResult {
      exit_code: 2,
      stderr: "classboxes: --days-off must be weekdays or dates, such as sat,sun,2027-05-05, "
        + "and leave a weekday open (see --help)\n",
    }

    expect read_file("results/deck.csv") is none
  })
}

test "a review with no open day left in the calendar is refused" with scenarios {
  with_decks([("Mina", "ant,개미,recall,0,,\n")], () => {
    expect run_import("9999-12-30", "--days-off thu,9999-12-31") == CommandResult {
      exit_code: 1,
      stderr: "classboxes: Mina: the reviews would run past 9999-12-31\n",
    }
  })
}

test "a second list adds to the first" with scenarios {
  with_decks([("Mina", "ant,개미,recall,8,2027-03-06,\nbee,벌,recall,90,2027-05-05,\n")], () => {
    expect run_import("2027-03-02", "--days-off sat,sun --days-off 2027-05-05")
      == Summary { words: 2, reviews: 2, postponed: 2, longest: 2 }.printed()
    expect postponed_rows() == [
      "Mina,1,ant,개미,3,2027-03-06,2027-03-06,2027-03-08,2,day_off",
      "Mina,2,bee,벌,5,2027-05-05,2027-05-05,2027-05-06,1,day_off",
    ]
  })
}

test "several lists are refused as one would be" with scenarios {
  (first, second) = each(("nope", "sat"), ("sat", ""), ("mon,tue,wed,thu,fri", "sat,sun"))
  with_decks([("Mina", "ant,개미,recall,8,2027-03-06,\n")], () => {
    run = run_import("2027-03-02", "--days-off '{first}' --days-off '{second}'")
    expect run.exit_code == 2
    expect run == run_import("2027-03-02", "--days-off '{first},{second}'")
    expect read_file("results/deck.csv") is none
  })
}
