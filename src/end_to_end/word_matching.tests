// Checks that cards which look alike become one word, with the weakest card's box.
import server/scenarios
import ./harness { Summary, deck, expect_imported, rows_of, run_import, with_files }

test "a pasted character doesn't let a strong card escape from a weak one" with scenarios {
  rows = """
    bank,은행,recall,1,2027-03-02,
    bank,은행\u{200e},reading,30,2027-03-20,
    bank\u{2060},은행,listening,30,2027-03-20,

    """

  with_files([deck("Mina", rows)], () => {
    expect run_import(limit: 1).exit_code == 0
    expect rows_of("progress") == ["Mina,1,bank,은행,1,1,2027-03-02,"]
  })
}

test "a Hangul filler, or what's left of a deleted emoji, doesn't split a word" with scenarios {
  rows = """
    bank,은행,recall,1,2027-03-02,
    bank,은행\u{3164},reading,30,2027-03-20,
    bank\u{fe0f},은행,listening,30,2027-03-20,

    """

  with_files([deck("Mina", rows)], () => {
    expect run_import(limit: 1).exit_code == 0
    expect rows_of("progress") == ["Mina,1,bank,은행,1,1,2027-03-02,"]
  })
}

test "a look-alike hyphen or full-width letters don't split a word" with scenarios {
  rows = """
    well-known,유명한,recall,1,2027-03-02,
    well\u{2011}known,유명한,reading,30,2027-03-20,
    ｗｅｌｌ－ｋｎｏｗｎ,유명한,listening,30,2027-03-20,

    """

  with_files([deck("Mina", rows)], () => {
    expect run_import(limit: 1).exit_code == 0
    expect rows_of("progress") == ["Mina,1,well-known,유명한,1,1,2027-03-02,"]
  })
}

test "look-alike tildes and apostrophes, or a pasted U+FFFC, don't split a word" with scenarios {
  rows = """
    look at,~을 보다,recall,40,2027-03-20,
    look at,～을 보다,listening,1,2027-03-02,
    look at,∼을 보다\u{fffc},reading,8,2027-03-04,
    don't,하지 마,recall,40,2027-03-20,
    don`t,하지 마,listening,3,2027-03-03,
    don´t,하지 마,reading,8,2027-03-04,

    """

  jun = "look at,〜을 보다,recall,8,2027-03-05,\n"
  with_files([deck("Jun", jun), deck("Mina", rows)], () => {
    expect_imported(run_import(limit: 5), Summary {
      students: 2,
      words: 2,
      reviews: 3,
      lacking_a_skill: 1,
    })

    expect rows_of("progress") == [
      "Jun,2,look at,~을 보다,3,7,2027-03-05,listening reading",
      "Mina,1,don't,하지 마,2,3,2027-03-03,",
      "Mina,2,look at,~을 보다,1,1,2027-03-02,",
    ]
  })
}

test "a joiner doesn't split a word, but one inside an emoji counts" with scenarios {
  rows = """
    goin’\u{fe0f},가는,reading,30,2027-03-20,
    goin'\u{fe0f},가는,recall,1,2027-03-03,
    goin',가는,listening,8,2027-03-05,
    ｃａｔ\u{fe0f},고양이,reading,30,2027-03-20,
    cat\u{fe0f},고양이,recall,1,2027-03-03,
    cat,고양이,listening,8,2027-03-05,
    x–\u{200d}ray,엑스선,reading,30,2027-03-20,
    x-\u{200d}ray,엑스선,recall,1,2027-03-03,
    x-ray,엑스선,listening,8,2027-03-05,
    ph\u{1edf}\u{200d},쌀국수,reading,30,2027-03-20,
    pho\u{31b}\u{309}\u{200d},쌀국수,recall,1,2027-03-03,
    ph\u{1edf},쌀국수,listening,8,2027-03-05,
    short i,\u{439}\u{200d},reading,30,2027-03-20,
    short i,\u{438}\u{306}\u{200d},recall,1,2027-03-03,
    unequal,\u{2260}\u{fe0f},reading,30,2027-03-20,
    unequal,=\u{338}\u{fe0f},recall,1,2027-03-03,
    teacher,👩\u{200d}🏫,reading,30,2027-03-20,
    teacher,👩🏫,recall,1,2027-03-03,

    """

  with_files([deck("Mina", rows)], () => {
    expect run_import().exit_code == 0
    expect rows_of("progress") == [
      "Mina,1,cat,고양이,1,1,2027-03-03,",
      "Mina,2,goin',가는,1,1,2027-03-03,",
      "Mina,3,ph\u{1edf},쌀국수,1,1,2027-03-03,",
      "Mina,4,short i,\u{439}\u{200d},1,1,2027-03-03,listening",
      "Mina,5,teacher,👩\u{200d}🏫,5,30,2027-03-20,listening recall",
      "Mina,6,teacher,👩🏫,1,1,2027-03-03,listening reading",
      "Mina,7,unequal,\u{2260},1,1,2027-03-03,listening",
      "Mina,8,x-ray,엑스선,1,1,2027-03-03,",
    ]
  })
}

test "the Hangul filler U+1160 is a space" with scenarios {
  rows = """
    ice\u{1160}cream,아이스크림,reading,30,2027-03-20,
    ice cream,아이스크림,recall,1,2027-03-03,
    ice\u{3164}cream,아이스크림,listening,8,2027-03-05,
    house,큰\u{1160}집,reading,30,2027-03-20,
    house,큰집,recall,1,2027-03-03,

    """

  with_files([deck("Mina", rows)], () => {
    expect run_import().exit_code == 0
    expect rows_of("progress") == [
      "Mina,1,house,큰 집,5,30,2027-03-20,listening recall",
      "Mina,2,house,큰집,1,1,2027-03-03,listening reading",
      "Mina,3,ice cream,아이스크림,1,1,2027-03-03,",
    ]
  })
}

test "case, and a joiner after a digit or a Greek letter, count only in a meaning" with scenarios {
  rows = """
    1\u{fe0f}\u{20e3},하나,reading,30,2027-03-20,key
    1\u{20e3},하나,recall,1,2027-03-03,key
    one,1\u{fe0f}\u{20e3},recall,8,2027-03-05,
    one,1\u{20e3},recall,8,2027-03-05,
    short i,\u{439}\u{200d},recall,8,2027-03-05,
    short i,\u{438}\u{306}\u{200d},reading,8,2027-03-05,
    short i,\u{439},recall,8,2027-03-05,
    \u{3bc}\u{200d}m,미크론,listening,8,2027-03-05,
    \u{b5}m,미크론,reading,8,2027-03-05,
    \u{3bc}m,미크론,recall,8,2027-03-05,
    Turkey,Turkey,recall,8,2027-03-05,
    turkey,turkey,recall,8,2027-03-05,

    """

  with_files([deck("Mina", rows)], () => {
    expect_imported(run_import(), Summary {
      words: 8,
      shared_spellings: 3,
      reviews: 8,
      lacking_a_skill: 7,
      lost_hints: 1,
    })
  })
}
