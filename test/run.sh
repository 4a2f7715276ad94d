#!/bin/sh
# Tests the files and exit codes of the built program, $PROGRAM. It runs in an empty folder.
set -eu
umask 022

expect_exit() {
  expected_code=$1
  shift
  code=0
  "$PROGRAM" "$@" --start 2027-03-02 --daily-limit 1 > stdout 2> stderr || code=$?
  if [ "$code" != "$expected_code" ]; then
    echo "$*: expected exit code $expected_code, but got $code: $(cat stderr)"
    exit 1
  fi
}

expect_rows() {
  file=$1
  shift
  printf '%s\r\n' "$@" > expected
  tail -n +2 "$file" | diff expected -
}

mkdir decks
cat > decks/민지.csv <<'END'
word,meaning,skill,interval_days,due,hint
bank,은행,reading,60,2027-04-20,
bank,은행,recall,8,2027-03-02,돈
bank,둑,recall,2,2027-03-02,
END
cp decks/민지.csv original

expect_exit 0 decks --out out --boxes 1,5,10
expect_rows out/deck.csv '1,bank,둑,1' '2,bank,은행,1'
expect_rows out/progress.csv \
  '민지,1,bank,둑,1,1,2027-03-02,listening reading' '민지,2,bank,은행,2,5,2027-03-03,listening'
expect_rows out/postponements.csv '민지,2,bank,은행,2,2027-03-02,2027-03-02,2027-03-03,1,daily_limit'
expect_rows out/lost_hints.csv '민지,2,bank,은행,recall,돈'
expect_rows out/joins.csv 'bank,둑,1,2,,' 'bank,은행,1,2,,'

# The results hold personal hints, so nobody else may read them, though the umask would allow it.
test -z "$(ls -ld out out/* | cut -c5-10 | tr -d '\n-')"

# The teacher fills in the sheet where it was saved, and imports again.
sed 's/^bank,둑,1,2,,/&은행/' out/joins.csv > filled
cp filled out/joins.csv
expect_exit 0 decks --out joined --joins out/joins.csv
expect_rows joined/deck.csv '1,bank,은행,1'
expect_rows joined/joins.csv 'bank,둑,1,1,bank,은행' 'bank,은행,1,1,,'
cmp filled out/joins.csv
expect_exit 2 decks --out unread --joins missing.csv
grep -q 'missing.csv: no such file' stderr
expect_exit 2 decks --out unread --joins out
test ! -e unread

expect_exit 3 decks --out out
ln -s decks link
expect_exit 2 decks --out link/out
test "$(ls -A decks)" = 민지.csv
cmp original decks/민지.csv

touch decks/준호.csv
expect_exit 1 decks --out refused
test ! -e refused
