#!/bin/sh
# Runs far more than an academy has through the built program, $PROGRAM, in an empty folder.
set -eu

# Prints a deck with three cards for each word, all of them overdue.
make_deck() {
  awk -v words="$1" 'BEGIN {
    print "word,meaning,skill,interval_days,due,hint"
    split("listening reading recall", skills, " ")
    for (word = 0; word < words; word++)
      for (skill = 1; skill <= 3; skill++)
        printf "word%d,뜻%d,%s,%d,2027-02-%02d,%s\n", word / 2, word % 2, skills[skill],
          (word * 7 + skill * 13) % 60, word % 28 + 1, skill == 3 ? "힌트" word : ""
  }'
}

expect_equal() {
  [ "$2" -eq "$3" ] || { echo "$1: expected $3, but got $2"; exit 1; }
}

# Imports a folder, and checks that no word or hint is missing and no day is over the limit.
check_import() {
  folder=$1 limit=$2 words=$3 reviews=$4
  "$PROGRAM" "$folder" --out "$folder-out" --start 2027-03-02 --daily-limit "$limit" > summary
  expect_equal words "$(tail -n +2 "$folder-out/deck.csv" | wc -l)" "$words"
  for file in progress postponements lost_hints; do
    expect_equal "$file" "$(tail -n +2 "$folder-out/$file.csv" | wc -l)" "$reviews"
  done

  busiest=$(awk -F, 'NR > 1 && ++load[$1, $7] > most { most = load[$1, $7] } END { print most }' \
    "$folder-out/progress.csv")
  expect_equal "busiest day" "$busiest" "$limit"
}

mkdir academy backlog
make_deck 2000 > deck
for student in $(seq 200); do cp deck "academy/student$student.csv"; done
check_import academy 20 2000 400000

# Each review here has to get past all the days that were filled before it.
make_deck 200000 > backlog/student.csv
check_import backlog 1 200000 200000

# Only Tuesdays are open, and the first 28 days of every month are off for 30 years, which is a list
# of 110 KB. Each review waits at least a week for each one before it.
holidays=$(awk 'BEGIN {
  for (year = 2027; year < 2057; year++)
    for (month = 1; month <= 12; month++)
      for (day = 1; day <= 28; day++) printf ",%d-%02d-%02d", year, month, day
}')
"$PROGRAM" backlog --out closed --start 2027-03-02 --daily-limit 1 \
  --days-off "mon,wed,thu,fri,sat,sun$holidays" > summary
grep -qx 'Postponed reviews: 200000' summary
expect_equal "first open day" \
  "$(grep -c '"2027-03-30",.*,"overdue_and_day_off"' closed/postponements.csv)" 1
expect_equal "later days" \
  "$(grep -c '"overdue_and_daily_limit_and_day_off"' closed/postponements.csv)" 199999
expect_equal "reviews on a holiday" \
  "$(awk -F, 'NR > 1 && $7 < "2057" && substr($7, 9) + 0 <= 28' closed/progress.csv | wc -l)" 0

# One chain runs through all of those words, and its result has to survive being given back.
awk 'BEGIN {
  print "word,meaning,to_word,to_meaning"
  for (word = 0; word < 200000; word++)
    printf "word%d,뜻%d,word%d,뜻%d\n", word / 2, word % 2, (word + 1) / 2, (word + 1) % 2
}' > chain.csv
"$PROGRAM" backlog --out chained --start 2027-03-02 --daily-limit 1 --joins chain.csv > summary
grep -qx 'Words in the class deck: 1' summary
grep -qx 'Joined words: 200000' summary
grep -qx 'Lost hints: 200000' summary
"$PROGRAM" backlog --out again --start 2027-03-02 --daily-limit 1 --joins chained/joins.csv > summary
diff -r chained again
