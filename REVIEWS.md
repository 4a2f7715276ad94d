# Reviews

## 2027-01-07, at de811de
One small bug, on rare text. I found none in the schedule or in `--days-off`.

### Bug: before an invisible joiner, how an accent is stored splits a word
Run this in an empty folder. Both cards are for `phở`, followed by an invisible U+200D. The first
stores `ở` as U+1EDF, and the second as `o`, U+031B and U+0309.

    mkdir decks
    printf 'word,meaning,skill,interval_days,due,hint\n' > decks/Mina.csv
    printf 'ph\341\273\237\342\200\215,쌀국수,reading,30,2027-03-20,\n' >> decks/Mina.csv
    printf 'pho\314\233\314\211\342\200\215,쌀국수,recall,1,2027-03-03,\n' >> decks/Mina.csv
    classboxes decks --out results --start 2027-03-02 --daily-limit 2

- **The right answer** is one word, in box 1, due on 2027-03-03. NOTES.md says that how an accent is
  stored never counts, and the cards differ in nothing else. That's also the answer without U+200D.
- **The program** exits with 0 and writes two words that look the same. The second is in box 5, at 30
  days, due on 2027-03-20, though Mina's weakest card for it earned 1 day.

It happens in a meaning too, where README.md called it proved not to, and with `й` before U+200D or
`≠` before U+FE0F. It doesn't happen with `é` or Hangul, so few decks will meet it.

### For the owner to decide
These aren't counted as bugs, since README.md or NOTES.md names or allows each gap. But each could
hurt a user, and in each the program exits with 0.

1. **A second `--days-off` replaces the first.** With `--days-off sat,sun --days-off 2027-05-05`, a word
   due on Saturday 2027-03-06 stays there, and the summary doesn't show which days were off. The first
   list isn't even checked: `--days-off nope --days-off sat` is accepted. Refuse a repeat, or add them up?
2. **A holiday with the wrong year does nothing.** With `--days-off 2026-05-05`, a review stays on
   2027-05-05. The ticket allows dates before the start.
3. **A deck that was cut short is accepted,** in more places than the hint that README.md names. If it's
   cut at the end of a row, just before a word's weak card, the word gets its strong card's box. If
   `meaning` is the last column, `은행` cut to `은` becomes a new word.
4. **A hidden deck can leave a student out.** `._Jun.csv` and `.Jun.xlsx` are skipped with no message.
   A stray copy such as `Jun (1).csv` has the opposite effect, and becomes another student.
5. **Some lost Hangul isn't noticed.** Two meanings of `bank` that were each saved as one `?` become one
   word. So do two that each became `��`. A hint of `?? ???` is reported as it stands.
6. **Two stray quotes can still swallow a card,** if `hint` is between `skill` and `interval_days`. Under
   `word,meaning,skill,hint,interval_days,due`, the rows `a,가,recall,"x,1,2027-03-05` and
   `b,나,recall,y",30,2027-03-25` lose `b`, and give `a` the 30-day box in place of the 1-day box.
7. **A mistyped target makes a new word.** Joining `colour` to `colr` puts `colr` in the class deck, and
   the summary says `Joined words: 1` and `Unused joins: 0`, just as for a good join.
8. **A first review can be far later than the box's interval.** Twenty 1-day words, with a limit of 2
   and `sat,sun` off, wait up to 13 days, which is listed. A word that earned 90 days waits 89 in the
   30-day box, which isn't a postponement.

### What I tried
- 2,000 random classes against a separate model, with joins, custom boxes, ties, weekdays and dates off,
  leap days and a start on a day off. Boxes, dates, reasons, hints and the summary's postponements agreed.
- About 3,200 sheets of awkward text, edited and then given back unedited. All gave the same five files.
- About 30 forms of `--days-off`, the years 0000 and 9999, and the largest interval.
- Stray quotes, CR line ends, a byte-order mark, a deck pasted in twice, formulas and look-alike text.
- `--out` that exists or is among the decks, also through a link; results given as decks; a piped sheet;
  six runs at once; and kills during the save, each followed by a new run. Nothing was lost or half saved.
  A deck that links to a file outside the folder is refused, with advice that's meant for a programmer.
- 10,000 students, 16,384 columns, a million blank rows, 200,000 hints or meanings for one spelling,
  200,000 words with weekends off, and a million cards joined into one word. Each took about 2 s or less.
