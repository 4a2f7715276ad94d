// Checks that results are saved whole, and never over others.
import server/scenarios { check_all_or_nothing, check_concurrent, read_file }
import ./harness { File, expect_refused, run_import, sample_decks, with_files }

test "earlier results are never replaced" with scenarios {
  with_files(sample_decks() + [File("out/deck.csv", "earlier")], () => {
    expect_refused(run_import(out: "out"), 3, ["out: it already exists"])
    expect read_file("out/deck.csv") == "earlier"
  })
}

const sample_import = "decks --out out --start 2027-03-02 --daily-limit 2"

test "whatever fails, the results appear all together or not at all" with scenarios {
  with_files(sample_decks(), () => check_all_or_nothing(sample_import))
}

test "two imports into one folder never mix their files" with scenarios {
  other_import = "decks --out out --start 2027-04-01 --daily-limit 1 --boxes 2,20"
  with_files(sample_decks(), () => {
    check_concurrent(sample_import, other_import, busy: ["in progress"])
  })
}
