# Flashcards Into Class Boxes

`classboxes` is for a school that's moving from students' personal flashcard decks to one class app.
The old decks schedule listening, reading and recall separately for each word. The app keeps each
word in one of a few boxes, and each box has a fixed number of days between reviews.

The command makes one word list for the class, and puts each student's word in the box that its
weakest card earned. It then spreads the words' first reviews, so that nobody has too many on one
day. Later reviews are up to the app, so on this page a review means a word's first.

## Importing a class
Put each student's old deck in one folder, as a UTF-8 file named `STUDENT.csv`. A deck has a row for
each card, and needs these six columns, in any order.

    word,meaning,skill,interval_days,due,hint
    bank,은행,recall,8,2027-03-02,돈을 맡기는 곳
    bank,둑,listening,0,,

`skill` is `listening`, `reading` or `recall`. `interval_days` is the gap between reviews that the card
has earned, and `due` is its next review. A card that was never studied has an interval of 0 and no
date.

The folder [sample/](sample) has two such decks. From the top of this project, build the command and
import them.

    stet release -o out/classboxes
    out/classboxes sample --out results --start 2027-03-02 --daily-limit 2

`--out` is a folder to create, which mustn't exist yet. `--start` is the first day of reviews in the
app, and `--daily-limit` is the most reviews that a student gets on one day. If the app's intervals
aren't 1, 3, 7, 14 and 30 days, add them, as in `--boxes 2,5,10`. The import prints this summary.

    Students: 2
    Words in the class deck: 5
    Spellings with several meanings: 1
    Box intervals in days: 1,3,7,14,30
    Reviews: 6
    Reviews of words that lacked a skill: 2
    Postponed reviews: 2
    Longest postponement in days: 3
    Lost hints: 3

It also writes five files in `results`.

| File | For | It has a row for each |
|-|-|-|
| `deck.csv` | the app | meaning of a spelling, with its id |
| `progress.csv` | the app | student's word, with its box and first review |
| `postponements.csv` | a teacher | review that was put off, with its dates and the reason |
| `lost_hints.csv` | a teacher | personal hint, since the app has no place for them |
| `joins.csv` | a teacher | wording of a word, to be joined to another if need be |

This is `results/progress.csv`. 민지's cards for `bank`, meaning `은행`, earned 21, 60 and 8 days, so that
word is in the 7-day box. The word `harbor` waits a day, since March 2 already has two reviews.

    student,word_id,word,meaning,box,interval_days,due,missing_skills
    민지,1,bank,둑,1,1,2027-03-02,
    민지,2,bank,은행,3,7,2027-03-02,
    민지,3,harbor,항구,5,30,2027-03-03,
    준호,2,bank,은행,1,1,2027-03-02,
    준호,4,harbour,항구,3,7,2027-03-05,listening reading
    준호,5,seagull,갈매기,4,14,2027-03-08,listening

Open the teacher's files in Excel, but not the app's. Those hold what students typed, which a
spreadsheet might alter or run as a formula.

If a deck has a mistake, the command names the file, says what's wrong and writes nothing.

## Keeping reviews off closed days
Give `--days-off` the weekdays that the academy is closed every week, and the date of each holiday.

    out/classboxes sample --out weekdays --start 2027-03-06 --daily-limit 2 --days-off sat,sun,2027-05-05

A review that would fall on a day off moves on to the first open day with room for it, and weak words
still go first. Here the start is a Saturday, so the first reviews are on Monday, March 8.

## Joining the wordings of one word
The program never guesses that `harbour` is `harbor`, or that `은행` and `은행(금융)` are one meaning. A
teacher decides that once, in a sheet, between two imports.

1. Import as above, and open `results/joins.csv` in Excel. `students` is how many students have each
   wording, and `meanings` is how many words in the class deck have its spelling. Start with the rows
   that have few students, or several meanings.
2. In each row that should become another word, fill in `to_word`, `to_meaning` or both. A blank one
   stands for the row's own. Leave the other rows alone, or delete them. For the sample, send
   `harbour` to `harbor`.

       word,meaning,students,meanings,to_word,to_meaning
       harbor,항구,1,1,,
       harbour,항구,1,1,harbor,

3. Save it as "CSV UTF-8", outside the folder of decks, such as in `results/filled.csv`. To try the
   sample without Excel, make that file with this command.

       sed 's/^harbour,항구,1,1,/&harbor/' results/joins.csv > results/filled.csv

4. Import again into a new folder, and keep any `--boxes` and `--days-off`.

       out/classboxes sample --out joined --start 2027-03-02 --daily-limit 2 --joins results/filled.csv

   The class deck now has 4 words, and the summary ends with two more lines.

       Joined words: 1
       Unused joins: 0

   The first counts the words on cards that were sent to another. The second counts the joined words
   that are on no card. That's normal if one sheet serves several classes, but it's also how a
   mistyped `word` or `meaning` shows.
5. Give the app the files in `joined`. To join more, carry on from `joined/joins.csv`, which shows
   where each word ended and keeps the unused joins.

Joined cards are one word, with one box from the weakest of them, one review and all their hints.

## Limits
- A wrong year in the start or a holiday is taken as it is.
- A deck that was cut short at the end of a row, or inside an unquoted last cell, can look complete
  and be accepted, without its later cards.
- A stray copy of a deck, such as `Jun (1).csv`, becomes another student.
- Some look-alikes, such as a minus sign for a hyphen, stay separate until they're joined.
- A join's target needn't be on any card, so a mistyped one makes a new word.
- Some garbled text goes unnoticed, as [Damaged files](#damaged-files) explains.
- A deck that links to a file outside its folder is refused.
- 1.2 million cards take about 1.1 GB if each has a hint and no meanings are shared.

## What's proved
The compiler proves these rules for every input. They cover the work between reading the input and
writing the CSV files, while the reading and the writing are only tested.

For a sheet of joins that's accepted:
- Joins are followed to the end, so different words become one exactly when the rows lead them to the
  same word. No two rows send one word straight to different targets, and there's no loop.
- Joining keeps every card, and changes only its word. Without a sheet, no word is joined.

For each student, with joined words counted as one:
- Each word appears exactly once. It's in the highest box whose interval is no longer than its
  weakest card earned, or in the first box if there's none.
- A word is wanted on the day that [Postponements](#postponements) gives. Its review is never before
  that day, or before the start.
- No day has more reviews than the daily limit, and a review is only put off past days that are
  full, are days off, or are before the start. That wait can be longer than the word's interval.
- No review is on a day off, whichever list gave it. Each word has the box that it would have without
  days off, and its review is no earlier.
- A studied word never waits behind a stronger word, or one that was never studied. Here a word's
  strength is the shortest interval among its studied cards.
- The postponements are exactly the reviews that come after the day they were wanted, each once and
  with its true reason. So a word is listed if even one of its cards was due before its review.
- A postponement's `was_due` is the earliest date on the student's cards for that word, and is blank
  only if none has a date.
- Every hint is on the list of lost hints, once for its word. Each hint and skill on that list comes
  from a card of that word.
- The cards always get a schedule, unless the calendar is about to end. It's enough to have an open
  day for each card after the start and all the cards' dates, up to 9999-12-31.

For the class:
- The class deck has every card's word, after joining, and no other. No two words share an id.
- The rule for comparing meanings drops no visible character, so different meanings of a spelling stay
  separate. It ignores extra spaces, invisible characters, how an accent or a Hangul syllable is
  stored, and the choice of `~`, `～`, `∼` or `〜`. The exception is an invisible joiner, such as the one
  inside an emoji. Which joiners count is only tested, and so is that an accent before one can be stored
  in any way.
- The results are made from that deck and every student who was read, with the options and the sheet
  that were given.
- Saving the results is the only step that writes a file, and it only runs once `--out` has been found
  to be outside the folder of old decks.

The proofs rely on the claims of Stet's own libraries, and don't rule out a crash.

## What's only tested
- The options are read as this page says, even when one is given twice.
- Valid decks and sheets are accepted and read correctly, and damaged or hidden ones are refused. A
  meaning reaches the rule for comparing meanings with nothing visible changed.
- The five files and the summary say what was worked out. A slow, plain model checks them on
  generated decks, joins and days off, and generated text is followed from a deck into each file.
- The missing skills, the counts of students and meanings, the wording of a reason, the order of rows
  and the choice between two equally weak words are right.
- Giving `joins.csv` back unedited gives the same five files.
- The right spellings count as the same, and the class deck shows the right one of them.
- Each invisible character in Unicode is dropped, kept as a joiner or taken as a space, as it should
  be, in English and Korean text. Words that match still match with the same joiner in both.
- The five files appear together or not at all, through simulated kills, power cuts, disk failures
  and simultaneous runs. Only their owner can read them.
- A large import takes a few seconds. The tests have 200 students with 6,000 cards each, a chain of
  200,000 joins, and a backlog of 200,000 words with 10,000 dates off.

Two things are checked on every run: that `--out` isn't inside the folder of old decks, even through
a link, and that nothing else is written, apart from a hidden folder beside it during the save.

## Details
You won't need these for a first import. [NOTES.md](NOTES.md) has the finer rules, such as exactly when
two cards are for the same word.

### Options and exit codes
The weekdays in `--days-off` are `mon`, `tue`, `wed`, `thu`, `fri`, `sat` and `sun`, in any case, and a
date is YYYY-MM-DD. Put quotes around a list if it has spaces. Days off apply to every student, and
intervals still count calendar days. A list is refused for an empty item, any other name or an
impossible date, and at least one weekday has to stay open.

Several lists of days off add up, as in `--days-off sat,sun --days-off 2027-05-05`. A second `--joins`
is refused, even for the same sheet. For any other option, the last value counts.

The command exits with 1 if a deck or the sheet has a mistake, 2 for a wrong option or input that
can't be read, and 3 if the results can't be saved. If the summary can't be printed, it exits with
101, though the results have been saved.

### Postponements
A row of `postponements.csv` has three dates.

| Column | The date |
|-|-|
| `was_due` | The earliest on the student's cards for the word, joined cards included. It's blank if none has a date. |
| `wanted` | When the review would have been if nothing had put it off. That's `was_due`, or the start plus the weakest card's interval if that's sooner or there's no `was_due`. |
| `new_due` | When the review is, as in `progress.csv`. `days` counts the calendar days from `wanted` to here. |

So with a start of 2027-03-02, a card that earned 1 day but was due on 2027-04-20 is wanted on
2027-03-03. If that day is full, it moves to 2027-03-04, and is listed with `days` 1, though that's
sooner than it was due.

A review waits from the day it's wanted, or from the start if that's later. Its `reason` has each of
these that applies, in this order, as in `overdue_and_day_off`.

| Reason | The review |
|-|-|
| `overdue` | was due before the start |
| `daily_limit` | waited through an open day that was full |
| `day_off` | waited through a day off, even one that it only reached because of the limit |

### The sheet of joins
The sheet needs the columns `word`, `meaning`, `to_word` and `to_meaning`, in any order, and others
are ignored. Its words match as they do in decks. Joins are followed to the end, so A to B and B to C
put all three in C.

A sheet is refused for bad CSV, a missing column, a blank word or meaning, a cell of several lines,
damaged text, a loop, or two rows that send one word straight to different targets, even if both end
in one word.

The teacher's files put a `'` before any text that Excel might run or alter, such as `-able` and most
text with a digit. In a sheet that mark is optional, and it's dropped wherever the program could have
put one. So `'tis` keeps its own, but `'90s` is read as `90s`, and the word `'90s` is typed as `''90s`.

### Damaged files
The command refuses these kinds of damage, like any other mistake.
- A meaning's Hangul was saved as question marks, as in `v. ???`. This is missed in a deck where no
  meaning had two syllables in a row.
- A spelling or a meaning was lost, and holds `�` or is `#NAME?`. A spreadsheet can do that to text
  such as `-able` or `-하다`, unless the cell is formatted as text.
- Two stray quotes have swallowed cards into one cell. This is missed if no line between them has
  both a card's skill and its interval. A real hint of several lines with `listening, 12` on one is
  refused too, and has to be reworded.
- A deck is hidden, as `.Jun.csv` is, or is only iCloud's stand-in. Some hidden files are skipped in
  silence, so `._Jun.csv` or `.Jun.xlsx` still leaves a student out.

Other garbled text goes unnoticed, in a deck or a sheet, such as `ë§›` from the wrong encoding, or a
spreadsheet's `#REF!`. It enters the class deck, and two meanings that were garbled alike become one.

## Working on the program
Start at `run` in `src/main.stet`, which calls each step in turn. `src/words.stet` says what makes two
cards one word, and `src/schedules.stet` gives each word its box and its review.

A module's own tests are beside it. Those in `src/end_to_end/` run the whole command on a simulated
machine, through `harness.tests`, and the scripts in `test/` run the built program. A change has to
pass both of these.

    stet prove --thorough
    stet test --thorough --scripts
