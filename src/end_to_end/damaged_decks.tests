// Gives the command decks that are damaged, or only look it.
import server/scenarios
import ../fixtures { header, lost_characters, lost_hangul, lost_to_formula }
import ./harness {
  File, Summary, deck, expect_imported, expect_refused, rows_of, run_import, sample_decks,
  with_files,
}

test "nothing is written unless every deck can be imported" with scenarios {
  bad_files = [deck("a", "pear,,recall,0,,"), File("decks/b\u{1b}.txt", "")]
  with_files(sample_decks() + bad_files, () => {
    expect_refused(run_import(), 1, [
      "a.csv: line 2: meaning can't be blank",
      "b\\x1b.txt: a deck must be a file named STUDENT.csv",
    ])
  })
}

test "a deck whose hint column is misnamed is refused, so its hints aren't lost" with scenarios {
  mina = "word,meaning,skill,interval_days,due,hints\nant,개미,recall,8,2027-03-05,tiny\n"
  with_files([deck("Jun", "ant,개미,recall,8,2027-03-05,\n"), File("decks/Mina.csv", mina)], () => {
    expect_refused(run_import(), 1, ["Mina.csv: the first row lacks these columns: hint"])
  })
}

test "a deck whose Hangul was saved as question marks is refused" with scenarios {
  mina = "bat,??,recall,40,2027-03-20,\nbat,??,recall,1,2027-03-02,\n"
  with_files([deck("Jun", "ant,개미,recall,8,2027-03-05,\n"), deck("Mina", mina)], () => {
    expect_refused(run_import(), 1, ["Mina.csv: line 2: meaning {lost_hangul}"])
  })
}

test "a deck whose meanings were lost is refused, and they don't become one word" with scenarios {
  (lost, problem) = each(("\u{fffd}\u{fffd}", lost_characters), ("#NAME?", lost_to_formula))
  rows = "bank,{lost},reading,30,2027-03-20,\nbank,{lost},recall,1,2027-03-03,\n"
  with_files([deck("Mina", rows)], () => {
    expect_refused(run_import(), 1, ["Mina.csv: line 2: meaning {problem}"])
  })
}

test "lost text in a hint or another column doesn't stop an import" with scenarios {
  rows = """
    #NAME?,ant,개미,recall,1,2027-03-03,#NAME?
    \u{fffd},bee,벌,recall,1,2027-04-20,\u{fffd}\u{fffd}

    """

  with_files([File("decks/Mina.csv", "note," + header + rows)], () => {
    run = run_import(limit: 1)
    expect run.exit_code == 0 and run.stdout.ends_with("Lost hints: 2\nIgnored columns: note\n")
    expect rows_of("lost_hints").map(line => line.replace("\"", ""))
      == ["Mina,1,ant,개미,recall,#NAME?", "Mina,2,bee,벌,recall,\u{fffd}\u{fffd}"]
  })
}

test "a deck where two stray quotes swallow cards is refused" with scenarios {
  rows = """
    ant,개미,recall,8,2027-03-05,"tiny
    bee,벌,recall,1,2027-03-02,
    cat,고양이,recall,3,2027-03-03,about 12"

    """

  with_files([deck("Mina", rows)], () => {
    expect_refused(run_import(), 1, [
      "Mina.csv: line 2: a cell of several lines seems to hold a card; look for a stray \"",
    ])
  })
}

test "a hidden deck is refused" with scenarios {
  rows = "ant,개미,recall,8,2027-03-05,\n"
  with_files([deck("Mina", rows), File("decks/.Jun.CSV", header + rows)], () => {
    expect_refused(run_import(), 1, [
      ".Jun.CSV: it's hidden; take the dot off the start of its name, or move it out of the folder",
    ])
  })
}

test "iCloud's stand-in for a deck is refused" with scenarios {
  stand_in = File("decks/.Jun.csv.icloud", "stand-in\n")
  with_files([deck("Mina", "ant,개미,recall,8,2027-03-05,\n"), stand_in], () => {
    expect_refused(run_import(), 1, [
      ".Jun.csv.icloud: it's only iCloud's stand-in; download the deck, or move it out of the folder",
    ])
  })
}

test "what only resembles damage is imported" with scenarios {
  rows = """
    question mark,?,recall,8,2027-03-05,??
    what,뭐라고??,recall,3,2027-03-03,"weak at
    listening, reading"
    bee,벌,recall,1,2027-03-02,"test, listening, 12"

    """

  hidden = ["._Mina.csv", ".DS_Store", ".~lock.Mina.csv#"].map(name => File("decks/{name}", "x\n"))
  with_files(hidden + [deck("Mina", rows)], () => {
    expect_imported(run_import(limit: 5), Summary {
      words: 3,
      reviews: 3,
      lacking_a_skill: 3,
      lost_hints: 3,
    })
  })
}
