# Reviews
The three bugs below have since been fixed, and so has gap 1. Of gaps 5 and 11, `��` and `#NAME?` are now
refused. The rest are open.

## 2027-01-07, at de811de
One small bug, on rare text. I found none in the schedule or in `--days-off`.

### Bug: before an invisible joiner, how an accent is stored splits a word
Run this in an empty folder. Both cards are for `phở`, followed by an invisible U+200D. The first
stores `ở` as U+1EDF, and the second as `o`, U+031B and U+0309.

    mkdir decks
    printf 'word,meaning,skill,interval_days,due,hint\n' > decks/Mina.csv
    printf 'ph\341\273\237\342\200\215,쌀국수,reading,30,2027-03-20,\n' >> decks/Mina.csv
    printf 'pho\314\233\314\211\342\200\215,쌀국수,recall,1,2027-03-03,\n' >> decks/Mina.csv
    classboxes decks --out results --start 2027-03-02 --daily-limit 2

- **The right answer** is one word, in box 1, due on 2027-03-03. NOTES.md says that how an accent is
  stored never counts, and the cards differ in nothing else. That's also the answer without U+200D.
- **The program** exits with 0 and writes two words that look the same. The second is in box 5, at 30
  days, due on 2027-03-20, though Mina's weakest card for it earned 1 day.

It happens in a meaning too, where README.md called it proved not to, and with `й` before U+200D or
`≠` before U+FE0F. It doesn't happen with `é` or Hangul, so few decks will meet it.

### For the owner to decide
These aren't counted as bugs, since README.md or NOTES.md names or allows each gap. But each could
hurt a user, and in each the program exits with 0.

1. **A second `--days-off` replaces the first.** With `--days-off sat,sun --days-off 2027-05-05`, a word
   due on Saturday 2027-03-06 stays there, and the summary doesn't show which days were off. The first
   list isn't even checked: `--days-off nope --days-off sat` is accepted. Refuse a repeat, or add them up?
2. **A holiday with the wrong year does nothing.** With `--days-off 2026-05-05`, a review stays on
   2027-05-05. The ticket allows dates before the start.
3. **A deck that was cut short is accepted,** in more places than the hint that README.md names. If it's
   cut at the end of a row, just before a word's weak card, the word gets its strong card's box. If
   `meaning` is the last column, `은행` cut to `은` becomes a new word.
4. **A hidden deck can leave a student out.** `._Jun.csv` and `.Jun.xlsx` are skipped with no message.
   A stray copy such as `Jun (1).csv` has the opposite effect, and becomes another student.
5. **Some lost Hangul isn't noticed.** Two meanings of `bank` that were each saved as one `?` become one
   word. So do two that each became `��`. A hint of `?? ???` is reported as it stands.
6. **Two stray quotes can still swallow a card,** if `hint` is between `skill` and `interval_days`. Under
   `word,meaning,skill,hint,interval_days,due`, the rows `a,가,recall,"x,1,2027-03-05` and
   `b,나,recall,y",30,2027-03-25` lose `b`, and give `a` the 30-day box in place of the 1-day box.
7. **A mistyped target makes a new word.** Joining `colour` to `colr` puts `colr` in the class deck, and
   the summary says `Joined words: 1` and `Unused joins: 0`, just as for a good join.
8. **A first review can be far later than the box's interval.** Twenty 1-day words, with a limit of 2
   and `sat,sun` off, wait up to 13 days, which is listed. A word that earned 90 days waits 89 in the
   30-day box, which isn't a postponement.

### What I tried
- 2,000 random classes against a separate model, with joins, custom boxes, ties, weekdays and dates off,
  leap days and a start on a day off. Boxes, dates, reasons, hints and the summary's postponements agreed.
- About 3,200 sheets of awkward text, edited and then given back unedited. All gave the same five files.
- About 30 forms of `--days-off`, the years 0000 and 9999, and the largest interval.
- Stray quotes, CR line ends, a byte-order mark, a deck pasted in twice, formulas and look-alike text.
- `--out` that exists or is among the decks, also through a link; results given as decks; a piped sheet;
  six runs at once; and kills during the save, each followed by a new run. Nothing was lost or half saved.
  A deck that links to a file outside the folder is refused, with advice that's meant for a programmer.
- 10,000 students, 16,384 columns, a million blank rows, 200,000 hints or meanings for one spelling,
  200,000 words with weekends off, and a million cards joined into one word. Each took about 2 s or less.

## 2027-01-07, a second look, at 7e4ef89
Two small bugs, both on rare text. The code hasn't changed since the review above, so its bug and its
gaps are still open. I found no panic, lost card or lost hint.

Run each input in an empty folder, after the first two of these lines and before the last.

    mkdir decks
    printf 'word,meaning,skill,interval_days,due,hint\n' > decks/Mina.csv
    classboxes decks --out results --start 2027-03-02 --daily-limit 2

### Bug: before an invisible selector, an apostrophe's shape or a letter's width splits a word
Both cards end in U+FE0F, which a deleted emoji can leave behind. The first has `’`, and the second `'`.

    printf 'goin\342\200\231\357\270\217,가는,reading,30,2027-03-20,\n' >> decks/Mina.csv
    printf 'goin\047\357\270\217,가는,recall,1,2027-03-03,\n' >> decks/Mina.csv

- **The right answer** is one word, in box 1, due on 2027-03-03. NOTES.md says that an apostrophe's shape
  counts only in the meaning, and the two words differ in nothing else.
- **The program** exits with 0 and writes two words. `goin’` is in box 5, at 30 days, due on 2027-03-20,
  though Mina's weakest card for it earned 1 day.

The same happens to full-width `ｃａｔ` and `cat` before U+FE0F, to `ﬁsh` and `fish` with U+200C after the
`i`, and to `x–ray` and `x-ray` with U+200D after the dash. It's like the bug above, but has no accent.

### Bug: one of the four Hangul fillers isn't a space
The first card has U+1160, HANGUL JUNGSEONG FILLER, for its space. An app that normalizes text to NFKC
turns the usual filler, U+3164, into that one.

    printf 'ice\341\205\240cream,아이스크림,reading,30,2027-03-20,\n' >> decks/Mina.csv
    printf 'ice cream,아이스크림,recall,1,2027-03-03,\n' >> decks/Mina.csv

- **The right answer** is one word, in box 1, due on 2027-03-03, since NOTES.md says that a Hangul filler
  is a space. That's the answer with U+115F, U+3164 or U+FFA0.
- **The program** exits with 0, and adds the word `icecream` to the class deck, in Mina's 30-day box. In a
  meaning it can merge two words instead: `큰 집` with that filler for its space becomes one with `큰집`.

Many fonts give U+1160 no width, so the owner may prefer to make it an exception in NOTES.md.

### For the owner to decide
These follow the eight above. Neither README.md nor NOTES.md rules them out, and each exits with 0.

9. **A start in the wrong year moves every review, with no sign.** With `--start 2026-03-02`, an 8-day word
   due on 2027-03-06 is booked for 2026-03-10, so the app gets it already overdue. The summary says
   `Postponed reviews: 0`, and shows neither the start nor that any review was brought forward.
10. **Undoing a wrong join leaves part of it.** Join `은행(금융)` to `은행`, and `은행` to `둑` by mistake. The
    new sheet sends both straight to `둑`. If the teacher clears the mistaken row there and imports again,
    `은행(금융)` is still merged with `둑`. Its row shows that, but it isn't the row that they got wrong.
11. **Other damage from a spreadsheet is accepted.** Excel can save text such as `-able` as `#NAME?`. That
    enters the class deck, and two meanings of one spelling that both became it are merged. A deck whose
    UTF-8 was read as Latin-1 and saved again adds its garbled meanings as new words. In a deck with Korean
    under `word`, two words for `bank` that were both saved as `??` become one.
12. **A teacher can't mend a word's capitals.** The row `english,영어,,,English,` does nothing, and isn't
    counted as unused, so the class still learns `english`.
13. **A typed target can lose its opening quote.** A `to_meaning` of `'사과' 1개` reaches the class deck as
    `사과' 1개`, and `'-ly' 형태` as `-ly' 형태`. `'사과'`, with no digit, keeps both quotes.
14. **Some look-alikes still split a word,** so that its strong card gets a box of its own: `x−ray` with a
    minus sign (U+2212), `xㅡray` with the Hangul vowel, and `don′t` with a prime (U+2032).

### What I tried
- 1,500 random classes with joins against a separate model, for what the review above didn't compare: the
  deck's spellings, ids and student counts, missing skills, every cell of `joins.csv`, and the summary's
  counts of words and joins. All agreed, and the 16 sheets with a loop were refused.
- Options in other orders, with `=`, repeated or empty, and about 50 paths for `--out` and the decks, with
  `..`, links, long names and names that aren't UTF-8. Odd names for a deck, and a folder, a pipe or a
  dangling link in its place.
- UTF-16, CP949, semicolons, NUL bytes, odd numbers and dates, and invisible characters in headings and
  other cells. Hints with formulas or control characters, and cells with 200,000 accents, joiners or marks.
- A deck that was replaced or rewritten during 100 runs. Each run read one whole version or refused it.
- A write that fails during the save, a summary that can't be printed, a umask of 000, and other time zones
  and locales. The results were whole or absent, and private.
- 200 students with 6,000 cards each, a hint on every card, no shared meanings, a limit of 1 and one open
  day a week. That took 8 s and 1.1 GB.
