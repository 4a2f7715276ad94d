// Checks the files and the summary of an ordinary import.
import server/scenarios
import ../fixtures { header }
import ./harness {
  File, Summary, deck, expect_imported, expect_refused, headings_of, rows_of, run_import,
  sample_decks, with_files,
}

test "the sample decks give the expected summary and progress" with scenarios {
  with_files(sample_decks(), () => {
    expect_imported(run_import(limit: 2), Summary {
      students: 2,
      words: 5,
      shared_spellings: 1,
      reviews: 6,
      lacking_a_skill: 2,
      postponed: 2,
      longest_delay: 3,
      lost_hints: 3,
    })

    expect headings_of("progress")
      == "student,word_id,word,meaning,box,interval_days,due,missing_skills"
    expect rows_of("progress") == [
      "민지,1,bank,둑,1,1,2027-03-02,",
      "민지,2,bank,은행,3,7,2027-03-02,",
      "민지,3,harbor,항구,5,30,2027-03-03,",
      "준호,2,bank,은행,1,1,2027-03-02,",
      "준호,4,harbour,항구,3,7,2027-03-05,listening reading",
      "준호,5,seagull,갈매기,4,14,2027-03-08,listening",
    ]
  })
}

test "the summary names the columns that were ignored" with scenarios {
  a = File("decks/a.csv", "ease,memo," + header + "2.5,fruit,pear,배,recall,0,,")
  b = File("decks/b.csv", "Memo," + header + "boat,ship,배,recall,0,,")
  with_files(sample_decks() + [a, b], () => {
    expect run_import(limit: 2).stdout.ends_with("\nIgnored columns: ease, memo\n")
  })
}

test "a student whose name looks like a date keeps it in a teacher's files" with scenarios {
  with_files(sample_decks() + [deck("Jun2", "pear,배,recall,1,2027-03-01,fruit")], () => {
    expect run_import(limit: 2).exit_code == 0
    expect rows_of(each("postponements", "lost_hints"))[0].contains("'Jun2")
  })
}

test "was_due is the date in the old deck, or blank, and wanted is the day that was put off"
    with scenarios {
  rows = "ant,개미,recall,1,2027-03-03,\nbee,벌,recall,1,2027-04-20,\n"
  jun = "ant,개미,recall,0,,\nbee,벌,recall,0,,\n"
  with_files([deck("Jun", jun), deck("Mina", rows)], () => {
    expect run_import(limit: 1).stdout
      .contains("Postponed reviews: 2\nLongest postponement in days: 1\n")
    expect headings_of("postponements")
      == "student,word_id,word,meaning,box,was_due,wanted,new_due,days,reason"
    expect rows_of("postponements") == [
      "Jun,2,bee,벌,1,,2027-03-02,2027-03-03,1,daily_limit",
      "Mina,2,bee,벌,1,2027-04-20,2027-03-03,2027-03-04,1,daily_limit",
    ]
  })
}

test "reviews that don't fit in the calendar are refused" with scenarios {
  with_files(sample_decks(), () => {
    run = run_import(start: "9999-12-31", limit: 2)
    expect_refused(run, 1, ["민지: the reviews would run past 9999-12-31"])
  })
}

test "a student with no cards is counted, and the last --boxes is used with days off"
    with scenarios {
  mina = """
    ant,개미,recall,1,2027-03-05,
    bee,벌,recall,4,2027-03-05,
    cat,고양이,recall,12,2027-03-06,
    dog,개,recall,5,2027-03-08,

    """

  with_files([deck("Jun", ""), deck("Mina", mina)], () => {
    run = run_import("--boxes 1,2 --boxes 2,5,10 --days-off sat,sun", start: "2027-03-05", limit: 1)
    expect_imported(run, Summary {
      students: 2,
      words: 4,
      boxes: "2,5,10",
      reviews: 4,
      lacking_a_skill: 4,
      postponed: 3,
      longest_delay: 4,
    })

    expect rows_of("progress") == [
      "Mina,1,ant,개미,1,2,2027-03-05,listening reading",
      "Mina,2,bee,벌,1,2,2027-03-08,listening reading",
      "Mina,3,cat,고양이,3,10,2027-03-10,listening reading",
      "Mina,4,dog,개,2,5,2027-03-09,listening reading",
    ]
  })
}
