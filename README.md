# Flashcards Into Class Boxes

`classboxes` moves students' personal flashcard decks into one class deck with a few fixed review
boxes. It unifies the word list, gives each student's word the box that its weakest card earned, and
spreads the first reviews under a daily limit.

    stet release -o out/classboxes
    out/classboxes sample --out results --start 2027-03-02 --daily-limit 2

`--start` is the first day of reviews in the class app. If the app's intervals aren't 1, 3, 7, 14
and 30 days, give them as `--boxes 2,5,10`. The command prints a short summary.

## Keeping reviews off closed days
Give `--days-off` the weekdays that the academy is closed every week, and the date of each holiday.

    out/classboxes sample --out weekdays --start 2027-03-06 --daily-limit 2 --days-off sat,sun,2027-05-05

The weekdays are `mon`, `tue`, `wed`, `thu`, `fri`, `sat` and `sun`, in any case, and a date is
YYYY-MM-DD. Put quotes around a list if it has spaces. Several lists add up as if they were one, as in
`--days-off sat,sun --days-off 2027-05-05`, and they apply to every student. They're refused for an
empty item, any other name, an impossible date, or all seven weekdays between them.

A review that would fall on a day off moves on to the first open day with room for it, and weak words
still go first. No box changes, and no review comes sooner. The start may be a day off, and intervals
still count calendar days. This only covers each word's first review, since repeats are up to the app.

Each move is in `postponements.csv` and the summary, in calendar days. Its reason has each of these
that applies, in this order, joined by `_and_`.

| Reason | The review |
|-|-|
| `overdue` | was due before the start |
| `daily_limit` | waited through an open day that was full |
| `day_off` | waited through a day off, on or after the start |

So with `sat,sun` off, a word due on Saturday 2027-03-06 moves to Monday, by 2 days, for `day_off`. If
that Saturday is the start, a word due on 2027-03-01 moves by 7 days, for `overdue_and_day_off`.

## Joining the wordings of one word
The program never guesses that `은행` and `은행(금융)` are one meaning, or that `colour` is `color`. A
teacher decides that once, in a sheet, between two imports.

1. Import as above, and open `results/joins.csv` in Excel. It has a row for each wording. `students`
   is how many students have it, and `meanings` is how many words in the class deck have its
   spelling. Start with the rows that have few students, or several meanings.
2. In each row that should become another word, fill in `to_word`, `to_meaning` or both. A blank one
   stands for the row's own. Leave the other rows alone, or delete them.

       word,meaning,students,meanings,to_word,to_meaning
       bank,은행,14,2,,
       bank,은행(금융),2,2,,은행
       colour,색,1,1,color,

3. Save it as "CSV UTF-8", outside the folder of decks, and import again into a new folder. Keep
   any `--boxes` and `--days-off`.

       out/classboxes sample --out joined --start 2027-03-02 --daily-limit 2 --joins results/joins.csv

4. Check the summary. `Joined words` counts the words on cards that were sent to another, and
   `Unused joins` the joined words that are on no card. That's normal if one sheet serves several
   classes, but it's also how a mistyped `word` or `meaning` shows.
5. Give the app the files in `joined`. To join more, carry on from `joined/joins.csv`, which shows
   where each word ended and keeps the unused joins. Unedited, it gives the same five files again.

Joined cards are one word, with one box from the weakest of them, one review and all their hints.
Joins are followed to the end, so A to B and B to C put all three in C. A target needn't be on any
card, so a mistyped one makes a new word.

Words match as they do in decks. The `'` that the sheet puts before text such as `1월` or `-able` is
optional and isn't part of it, while `'tis` keeps its own. If a word has its own `'` and needs the
mark too, type both, as the sheet does in `''90s`.

The sheet needs the columns `word`, `meaning`, `to_word` and `to_meaning`, in any order, and others
are ignored. It's never changed. It's refused for bad CSV, a missing column, a blank word or meaning,
a cell of several lines, a meaning that was saved as question marks, lost text in any of those four
columns (see [Damaged decks](#damaged-decks)), two rows that send one word to different targets, or a
loop. An import takes one sheet, so a second `--joins` is refused.

## What it reads
A folder like [sample/](sample), with a UTF-8 file named `STUDENT.csv` for each student, and a row
for each card. It needs these six columns, in any order.

    word,meaning,skill,interval_days,due,hint
    bank,은행,recall,8,2027-03-02,돈을 맡기는 곳
    bank,둑,listening,0,,

`skill` is `listening`, `reading` or `recall`. A card that was never studied has an interval of 0
and no date.

## Damaged decks
These are refused like any other mistake in a deck: the file is named, and nothing is written.

- **Hangul that was saved as question marks.** A meaning is refused if it holds `??` and has only
  ASCII characters, once extra spaces and invisible characters are set aside, as in `v. ???`. All
  four tildes count as `~`. The meanings `?` and `뭐라고??` are valid, and spellings and hints aren't
  checked. So the damage is missed in a deck where no meaning had two syllables in a row.
- **Text that was lost.** A spelling or a meaning is refused if it holds `�` (U+FFFD), or if it's
  exactly `#NAME?` once extra spaces and invisible characters are set aside. A spreadsheet can save
  text such as `-able` or `-하다` that way, unless the cell is formatted as text. Hints and other
  columns aren't checked for this.
- **Cards swallowed by two stray quotes.** A cell of several lines, in any column, is refused if one
  of its lines, split at commas, has a skill's name as one piece and a whole number as another. Case
  and spaces around a piece are ignored. So a real hint of several lines with `listening, 12` on one
  is refused too, and has to be reworded. Other cells of several lines are valid, so the damage is
  missed if no line between the quotes has both a card's skill and its interval.
- **A hidden deck.** A hidden file is refused if its name ends in `.csv`, or in `.csv.icloud` as
  iCloud's stand-ins do, in any case. Rename it, download it, or move it out of the folder. Names
  that begin with `._`, and all other hidden files, are skipped in silence, so `._Jun.csv` or
  `.Jun.xlsx` still leaves a student out.

Other garbled text goes unnoticed, in a deck or a sheet, such as `ë§›` from the wrong encoding, or a
spreadsheet's `#REF!`. It enters the class deck, and two meanings that were garbled alike become one.

A deck that was cut short inside an unquoted hint is accepted, since it looks complete. The rest of
that hint and any later cards are then missing.

## What it writes
It creates the `--out` folder, which mustn't exist yet, with five files.

| File | For | A row for each |
|-|-|-|
| `deck.csv` | the app | meaning of a spelling, with its id |
| `progress.csv` | the app | student's word, with its box and first review |
| `postponements.csv` | a teacher | review that was put off, with its dates and the reason |
| `lost_hints.csv` | a teacher | personal hint, since the app has no place for them |
| `joins.csv` | a teacher | wording of a word, to be joined to another if need be |

A postponement has three dates.

| Column | The date |
|-|-|
| `was_due` | The earliest on the student's cards for the word, joined cards included. It's blank if none has a date. |
| `wanted` | When the review would have been if nothing had put it off. That's `was_due`, or the start plus the weakest card's interval if that's sooner or there's no `was_due`. |
| `new_due` | When the review is, as in `progress.csv`. `days` counts from `wanted` to here. |

So with a start of 2027-03-02, a card that earned 1 day but was due on 2027-04-20 is wanted on
2027-03-03. If that day is full, it moves to 2027-03-04, and is listed with `days` 1, though that's
sooner than it was due.

The teacher's files are made for Excel, with a `'` before any text that it might run or alter, which
includes most text with a digit. The app's files hold what students typed with no such mark, so
don't open those in a spreadsheet.

It exits with 1 if a deck or the sheet has a mistake, 2 for a wrong option or input that can't be
read, and 3 if the results can't be saved. If the summary can't be printed, it exits with 101, though
the results have been saved.

## What's proved
The proofs cover the work between reading the input and writing the CSV files. The reading and the
writing are only tested. A review here is a word's first review in the app, since repeats are up to
the app.

For a sheet that's accepted:
- Joins are followed to the end, so different words become one exactly when the rows lead them to the
  same word. No two rows send one word straight to different targets, and there's no loop.
- Joining keeps every card, and changes only its word. Without a sheet, no word is joined.

For each student, with joined words counted as one:
- Each word appears exactly once. It's in the highest box whose interval is no longer than its
  weakest card earned, or in the first box if there's none.
- A word is wanted on its cards' earliest date, or on the start plus its weakest card's interval,
  whichever is sooner. Its review is never before that day, or before the start.
- No day has more reviews than the daily limit, and a review is only put off past days that are
  full, are days off, or are before the start. That wait can be longer than the word's interval.
- No review is on a day off, whichever list gave it. Each word has the box that it would have without
  days off, and its review is no earlier.
- A studied word never waits behind a stronger word, or one that was never studied. Here a word's
  strength is the shortest interval among its studied cards.
- The postponements are exactly the reviews that come after the day they were wanted, each once and
  with its true reason. So a word is listed if even one of its cards was due before its review.
- A postponement's `was_due` is the earliest date on the student's cards for that word, and is blank
  only if none has a date.
- Every hint is on the list of lost hints, once for its word. Each hint and skill on that list comes
  from a card of that word.
- The cards always get a schedule, unless the calendar is about to end. It's enough to have an open
  day for each card after the start and all the cards' dates, up to 9999-12-31.

For the class:
- The class deck has every card's word, after joining, and no other. No two words share an id.
- The rule for comparing meanings drops no visible character, so different meanings of a spelling stay
  separate. It ignores extra spaces, invisible characters, how an accent or a Hangul syllable is
  stored, and the choice of `~`, `～`, `∼` or `〜`. The exception is an invisible joiner, such as the one
  inside an emoji. Which joiners count is only tested, and so is that an accent before one can be stored
  in any way.
- The results are made from that deck and every student who was read, with the options and the sheet
  that were given.
- Saving the results is the only step that writes a file, and it only runs once `--out` has been found
  to be outside the folder of old decks.

The proofs rely on the claims of Stet's own libraries, and don't rule out a crash.

## What's only tested
- Reading the options, including each list of days off and any option that's given twice.
- Reading the decks, that valid ones are accepted, and that damaged or hidden ones are refused.
- Reading the sheet, with its blank cells and `'` marks, that a valid one is accepted, and that a
  damaged one is refused.
- Writing the lists as CSV, and the wording of a reason. A plain model checks all five files and the
  summary on generated decks, joins and days off, and generated text is followed from a deck into
  each file.
- The rows and counts of `joins.csv`, and that giving it back unedited gives the same five files.
- That the meanings in a deck or a sheet reach the rule for comparing them with nothing visible changed.
- Which spellings count as the same, and which of them the class deck shows.
- Which invisible characters are kept as joiners, and which count as a gap. Every one in Unicode is
  tried on English and Korean text.
- That spellings or meanings that match still match with the same joiner or selector in both. Each
  character that has another form is tried, and so are runs of accents and invisible characters.
- Which of two equally weak words goes first on a full day, the missing skills, the number of students
  for each word, and the order of rows.
- That the five files appear together or not at all, through simulated kills, power cuts, disk
  failures and simultaneous runs, and that only their owner can read them.
- Size: 200 students with 6,000 cards each take a few seconds and about 700 MB. A chain of 200,000
  joins takes a few seconds too, and so does a backlog of 200,000 words with 10,000 dates off.

## What's checked at run time
- Whether `--out` is inside the folder of old decks, even through a link.
- That nothing but `--out` is written, apart from a hidden folder beside it during the save.
