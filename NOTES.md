# Notes

## Open questions
None.

## Rules that must always hold
1. My word never gets a longer interval than its weakest card earned, unless it's in the first box.
2. I keep my progress: each of my words arrives exactly once, in the highest box that rule 1 allows.
3. Different words, such as two meanings of one spelling, become one exactly when the teacher's joins
   lead them to the same word.
4. I never have more imported reviews on one day than the daily limit.
5. Every review that's put off is listed, and none is put off past an open day that had room for it.
6. My words aren't pulled forward into a pileup: none comes up before one of its cards needs it.
7. Every personal hint that I lose is in the report, and nothing that I didn't write is.
8. The old decks and the teacher's sheet are never changed, and the new files appear all together or
   not at all.
9. Joined cards are one word for every rule here. So a joined word has all its hints reported, and
   rule 1 goes by the weakest card of all its wordings.
10. Giving an import's `joins.csv` back unedited, with the same decks and options, gives the same five
    files.
11. None of my imported reviews falls on a day that any `--days-off` gave.
12. Days off never change a word's box, or make its review earlier than it would be without them.
13. Any `was_due` in the postponements is a date on one of my cards for that word.
14. How an accent is stored never splits my word. Spellings or meanings that match still match when
    both have the same joiner or selector in the same place.

## Other rules
- The old decks and the results are CSV files, in the formats that README.md gives.
- The program never guesses that two wordings are one meaning, so `은행` and `은행(금융)` stay separate
  words, each with a box from its own cards. A teacher can join them in `joins.csv`, and import again.
- Two cards are for the same word if their spellings and meanings match. Extra spaces, invisible
  characters and how an accent or a Hangul syllable is stored never count. Case, full-width and
  similar forms, and the shape of a dash or an apostrophe (' ‘ ’ ʼ, a backtick or ´) count only in
  the meaning.
- The tildes `~`, `～`, `∼` and `〜` match in a spelling or a meaning, and none of them matches a dash.
  Every file writes a meaning with `~`. Spellings, hints and students' names keep their tildes.
- The invisible characters are control characters, U+FFFC and all that Unicode calls ignorable, such
  as soft hyphens and marks of text direction. A Hangul filler or an empty braille cell is a space.
- A joiner or a selector still counts where it may change what's before it, such as an emoji or a
  letter of another script, but never after a Latin or Korean letter, or a tilde. It goes by that
  character without its accents, so it counts after `й`, as after `и`, but not after `ở` or `≠`.
- In a spelling, a joiner or a selector goes by the character's plain form, so it doesn't count after
  `’`, a dash or `™`. Nor does it after a digit or a Greek letter, since `2` matches `²`, and `μ` the
  micro sign. So a keycap emoji matches with or without its selector, in a spelling only.
- The class deck spells a word as most cards do. In a tie it prefers lower case, then any apostrophe
  to a backtick or ´, and then plain characters such as ' to ’.
- Word ids follow the deck's sorted order, so they can change if the decks do.
- If a student has two cards for one skill of a word, both count.
- A missing card isn't the weakest: the cards that a student has decide, and the missing skill is
  shown beside the word's box. A card that was never studied does count, and puts its word in the
  first box.
- A word's first review is wanted on the earliest date of its cards, but no further after the start
  than its weakest card earned. So a word with a card that was never studied is wanted by the start.
- A strong word keeps its old date, even beyond its box's interval. So one that earned 90 days may
  wait that long in a 30-day box.
- On a full day, the word with the shortest interval among its studied cards goes first. Those are
  the cards with a date, even with an interval of 0. A tie goes to the word that was wanted earlier,
  and then by the deck's order. Words that were never studied at all go last.
- A postponement may make a word wait longer than its weakest card earned, once. Rule 1 is about the
  box.
- The daily limit counts only each word's first review in the class app. Repeats are up to the app.
- Every day that isn't in `--days-off` takes reviews, and no review is brought forward to fill a quiet
  day.
- Days off don't change the day that a word is wanted, or the order on a full day. So a weak word from
  a closed Saturday can take Monday from a stronger word that was due then, whose reason is
  `daily_limit`.
- A review waits from the day it's wanted, or from the start if that's later. Its reason has
  `daily_limit` if it waits through an open day, and `day_off` if it waits through a day off, even one
  that it only reached because of the limit.
- Any kind of space around an item of `--days-off` is ignored.
- A second `--joins` is refused even if it names the same sheet. For any option but that and
  `--days-off`, the last value counts.
- An overdue word that moves to the start counts as postponed. So does a never-studied word that
  doesn't fit on the first day.
- A hint that's on several cards of a word, in exactly the same characters, is reported once, with
  their skills. A hint with nothing visible in it isn't reported.
- One bad file stops the whole import, and the first mistake in each file is reported. A file that
  isn't hidden is a mistake unless it's `.csv` and its name is UTF-8, and so are two files whose names
  differ only in case. A folder with no decks is refused, but a deck with no cards is fine.
- Headings and skills may be in any case, and blank rows are skipped. Other columns are ignored, and
  the summary names those that hold something. A column that's needed can't appear twice.
- The check for `??` takes all four tildes as `~`, in a deck or a sheet, so `～??` is refused.
- The check for `#NAME?` sets aside every invisible character, even a joiner or selector that counts
  when words are matched. Case and width count, so `#name?` is valid. A sheet is checked for lost text
  even in a row that joins nothing.
- The check for swallowed cards covers the headings too, and gives the line where the row begins. Its
  lines end in LF or CR LF, and its whole numbers may have a sign and be of any size.
- An import is refused if its reviews would run past 9999-12-31.
- Only the user who ran the command can read the results, since they hold students' personal hints.
- In a sheet of joins, a row whose target is its own word does nothing: it clashes with no other row,
  spells no target, and isn't an unused join.
- Two rows that send one word straight to different targets are refused even if both end in one word.
- Only a target's own cards vote on its spelling. With none, the first row that sends a word straight
  to it spells it, even an unused row. Any other word on no card is spelled by the first row that
  joins it.
- `meanings` in `joins.csv` counts the class deck's words after joining, so it can be 0.
- A `'` in a sheet is dropped wherever the program could have put one as a mark. So `'90s` is read as
  `90s`, and the word `'90s` is typed as the sheet shows it, `''90s`.
- A sheet's cell has several lines if it holds an LF or a CR, in any column or in the headings.
- A sheet's first mistake is reported after those of the decks. Its rows are checked one by one, then
  for different targets, and then for loops. A sheet that can't be read is exit 2 even if a deck has a
  mistake.
