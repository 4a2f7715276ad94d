// Gives the command lists of days off.
import server/scenarios
import ./harness {
  File, JoinCounts, Summary, deck, expect_imported, expect_refused, rows_of, run_import, with_files,
}

test "a weekend's reviews move to Monday, but only with --days-off" with scenarios {
  mina = """
    ant,개미,recall,8,2027-03-05,
    bee,벌,recall,8,2027-03-06,
    cat,고양이,recall,8,2027-03-07,
    dog,개,recall,8,2027-03-08,

    """

  with_files([deck("Mina", mina)], () => {
    expect_imported(run_import("--days-off sat,sun"), Summary {
      words: 4,
      reviews: 4,
      lacking_a_skill: 4,
      postponed: 2,
      longest_delay: 2,
    })

    expect rows_of("postponements") == [
      "Mina,2,bee,벌,3,2027-03-06,2027-03-06,2027-03-08,2,day_off",
      "Mina,3,cat,고양이,3,2027-03-07,2027-03-07,2027-03-08,1,day_off",
    ]
    expect_imported(run_import(out: "again"), Summary { words: 4, reviews: 4, lacking_a_skill: 4 })
  })
}

test "holidays lengthen a weekend for every student" with scenarios {
  mina = "ant,개미,recall,14,2027-02-06,\nbee,벌,recall,14,2027-02-15,\n"
  with_files([deck("Mina", mina), deck("Jun", "ant,개미,recall,14,2027-02-09,\n")], () => {
    list = "SUN, 2027-02-09,Sat ,2027-02-08,sun,2026-12-25"
    expect_imported(run_import("--days-off '{list}'", start: "2027-02-01"), Summary {
      students: 2,
      words: 2,
      reviews: 3,
      lacking_a_skill: 3,
      postponed: 2,
      longest_delay: 4,
    })

    expect rows_of("postponements") == [
      "Jun,1,ant,개미,4,2027-02-09,2027-02-09,2027-02-10,1,day_off",
      "Mina,1,ant,개미,4,2027-02-06,2027-02-06,2027-02-10,4,day_off",
    ]
  })
}

test "the start may be a day off" with scenarios {
  mina = "ant,개미,recall,8,2027-03-01,\nbee,벌,recall,0,,\ncat,고양이,recall,8,2027-03-09,\n"
  with_files([deck("Mina", mina)], () => {
    expect_imported(run_import("--days-off sat,sun", start: "2027-03-06"), Summary {
      words: 3,
      reviews: 3,
      lacking_a_skill: 3,
      postponed: 2,
      longest_delay: 7,
    })

    expect rows_of("postponements") == [
      "Mina,1,ant,개미,3,2027-03-01,2027-03-01,2027-03-08,7,overdue_and_day_off",
      "Mina,2,bee,벌,1,,2027-03-06,2027-03-08,2,day_off",
    ]
  })
}

test "a joined word waits for the only open weekday" with scenarios {
  mina = """
    bank,은행,recall,30,2027-03-20,money
    bank,은행(금융),reading,8,2027-03-07,
    cat,고양이,recall,8,2027-03-06,

    """

  sheet = "word,meaning,to_word,to_meaning\nbank,은행(금융),,은행\n"
  with_files([deck("Mina", mina), File("joins.csv", sheet)], () => {
    expect_imported(run_import("--days-off mon,tue,wed,thu,fri,sun --joins joins.csv"), Summary {
      words: 2,
      reviews: 2,
      lacking_a_skill: 2,
      postponed: 1,
      longest_delay: 6,
      lost_hints: 1,
      joins: JoinCounts { joined: 1, unused: 0 },
    })

    expect rows_of("postponements")
      == ["Mina,1,bank,은행,3,2027-03-07,2027-03-07,2027-03-13,6,day_off"]
  })
}

const wrong_list =
  "--days-off must be weekdays or dates, such as sat,sun,2027-05-05, and leave a weekday open"
    + " (see --help)"

test "a wrong list of days off is refused, and nothing is written" with scenarios {
  list = each("mon,tue,wed,thu,fri,sat,SUN", "sat,2027-02-29", "sat,,sun", "", " ", "weekend")
  with_files([deck("Mina", "ant,개미,recall,8,2027-03-05,\n")], () => {
    expect_refused(run_import("--days-off '{list}'"), 2, [wrong_list])
  })
}

test "a review with no open day left in the calendar is refused" with scenarios {
  with_files([deck("Mina", "ant,개미,recall,0,,\n")], () => {
    run = run_import("--days-off thu,9999-12-31", start: "9999-12-30")
    expect_refused(run, 1, ["Mina: the reviews would run past 9999-12-31"])
  })
}

test "a second list of days off adds to the first" with scenarios {
  mina = "ant,개미,recall,8,2027-03-06,\nbee,벌,recall,90,2027-05-05,\n"
  with_files([deck("Mina", mina)], () => {
    expect_imported(run_import("--days-off sat,sun --days-off 2027-05-05"), Summary {
      words: 2,
      reviews: 2,
      lacking_a_skill: 2,
      postponed: 2,
      longest_delay: 2,
    })

    expect rows_of("postponements") == [
      "Mina,1,ant,개미,3,2027-03-06,2027-03-06,2027-03-08,2,day_off",
      "Mina,2,bee,벌,5,2027-05-05,2027-05-05,2027-05-06,1,day_off",
    ]
  })
}

test "several lists of days off are refused as one would be" with scenarios {
  (first, second) = each(("nope", "sat"), ("sat", ""), ("mon,tue,wed,thu,fri", "sat,sun"))
  with_files([deck("Mina", "ant,개미,recall,8,2027-03-06,\n")], () => {
    expect_refused(run_import("--days-off '{first}' --days-off '{second}'"), 2, [wrong_list])
    expect_refused(run_import("--days-off '{first},{second}'"), 2, [wrong_list])
  })
}
