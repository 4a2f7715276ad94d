# Flashcards Into Class Boxes

`classboxes` moves students' personal flashcard decks into one class deck with a few fixed review
boxes. It unifies the word list, gives each student's word the box that its weakest card earned, and
spreads the first reviews under a daily limit.

    stet release -o out/classboxes
    out/classboxes sample --out results --start 2027-03-02 --daily-limit 2

`--start` is the first day of reviews in the class app. If the app's intervals aren't 1, 3, 7, 14
and 30 days, give them as `--boxes 2,5,10`. The command prints a short summary.

## What it reads
A folder like [sample/](sample), with a UTF-8 file named `STUDENT.csv` for each student, and a row
for each card. It needs these six columns, in any order.

    word,meaning,skill,interval_days,due,hint
    bank,은행,recall,8,2027-03-02,돈을 맡기는 곳
    bank,둑,listening,0,,

`skill` is `listening`, `reading` or `recall`. A card that was never studied has an interval of 0
and no date.

## What it writes
It creates the `--out` folder, which mustn't exist yet, with four files.

| File | For | A row for each |
|-|-|-|
| `deck.csv` | the app | meaning of a spelling, with its id |
| `progress.csv` | the app | student's word, with its box and first review |
| `postponements.csv` | a teacher | review that was put off, with both dates and the reason |
| `lost_hints.csv` | a teacher | personal hint, since the app has no place for them |

The teacher's files are made for Excel, with a `'` before any text that it would run or alter. The
app's files hold what students typed with no such mark, so don't open those in a spreadsheet.

It exits with 1 if a deck has a mistake, 2 for a wrong option or input that can't be read, and 3 if
the results can't be saved.

## What's proved
For any cards that were read, in each student's schedule:
- Each word appears exactly once. It's in the highest box whose interval is no longer than its
  weakest card earned, or in the first box if there's none.
- No day has more reviews than the daily limit, and none is before the start.
- A review is only put off past days that are full, or are before the start.
- If a word's review is later than any of its cards was due, it's on the list of postponements.
- Every hint is on the list of lost hints.

Every card's word is in the class deck, and two meanings that differ after tidying never share an id.

## What's only tested
- Reading the decks, tidying spaces and Unicode forms, and writing the schedules and lists as CSV.
- Which date a word starts from, which word goes first on a full day, and the reason that's given.
- That valid decks are accepted. A plain model checks all four files on generated decks.
- That the four files appear together or not at all, through simulated kills, power cuts, disk
  failures and simultaneous runs.
- Size: 200 students with 6,000 cards each take about 2 seconds and 600 MB.

It's checked at run time that `--out` is outside the folder of old decks, and that nothing else is
written.
