# Notes

## Open questions
- **What do the old decks export, and what does the class app import?** The spec names no formats.
  This program reads one CSV file for each student, and writes CSV files.
- **Should a missing card count as the weakest?** If a student has only reading and recall cards for
  a word, the weaker of those two decides. Otherwise a student who never made listening cards would
  lose all progress. The missing skill is shown beside the word's box. A card that exists but was
  never studied does count, and puts the word in the first box.
- **May a first review be further off than its box's interval?** Here it may. A word that earned 90
  days keeps its old date in a 30-day box, since pulling all such words forward would make a pileup.
- **May a postponement make a word wait longer than its weakest card earned?** Here it may, once. The
  rule about intervals is taken to be about the box, as the daily limit couldn't be kept otherwise.
- **Does the daily limit cover repeats?** Here it counts each word's first review in the class app.
  What comes after depends on the student's answers, and is up to the app.
- **Are two wordings of a meaning one meaning?** The program can't tell, so `은행` and `은행(금융)`
  stay separate words, and so do `~하다` and `～하다`. Each gets a box from its own cards. A teacher
  can make the decks agree, and import them again.
- **Should a well-known word with one never-studied card go first on a full day?** Here it does, as
  it has earned 0 days. With 600 such words and a limit of 20, a word that earned 1 day waits 30. The
  other choice is to queue them with the words that were never studied at all.
- **Should a hint that looks like rows of a deck be refused?** Here it isn't, since it's valid CSV. But
  if a deck is typed by hand, a `"` that opens one hint and a `"` that ends a later one turn the cards
  between them into one hint, with no warning. They then only show in `lost_hints.csv`.
- **Should hidden files be named in the summary?** Here they're skipped in silence, as systems leave
  many. So `.J.csv`, or the stand-in for a deck that iCloud hasn't downloaded, leaves a student out,
  and only the count of students shows it.

## Rules that must always hold
1. My word never gets a longer interval than its weakest card earned, unless it's in the first box.
2. I keep my progress: each of my words arrives exactly once, in the highest box that rule 1 allows.
3. Different meanings of one spelling stay separate words.
4. I never have more imported reviews on one day than the daily limit.
5. Every review that's put off is listed, and none is put off past a day that had room for it.
6. My words aren't pulled forward into a pileup: none comes up before one of its cards needs it.
7. Every personal hint that I lose is in the report, and nothing that I didn't write is.
8. The old decks are never changed, and the new files appear all together or not at all.

## Other rules
- Two cards are for the same word if their spellings and meanings match. Extra spaces, invisible
  characters and how an accent or a Hangul syllable is stored never count. Case, full-width and
  similar forms, and the shape of a dash or an apostrophe (' ‘ ’ ʼ) count only in the meaning.
- The invisible characters are control characters and all that Unicode calls ignorable, such as soft
  hyphens and marks of text direction. A Hangul filler or an empty braille cell is a space. A joiner
  or a selector still counts where it may change what's before it, such as an emoji, but never after
  an English or Korean letter.
- The class deck spells a word as most cards do, and in a tie prefers lower case, and then plain
  characters such as ' to ’.
- Word ids follow the deck's sorted order, so they can change if the decks do.
- If a student has two cards for one skill of a word, both count.
- A word's first review is wanted on the earliest date of its cards, but no further after the start
  than its weakest card earned. So a word with a card that was never studied is wanted by the start.
- On a full day, studied words go before never-studied ones. Then comes the shorter earned interval,
  then the earlier date, and then the deck's order.
- Every day of the week takes reviews, and no review is brought forward to fill a quiet day.
- An overdue word that moves to the start counts as postponed. So does a never-studied word that
  doesn't fit on the first day.
- A hint that's on several cards of a word, in exactly the same characters, is reported once, with
  their skills. A hint with nothing visible in it isn't reported.
- One bad file stops the whole import, and the first mistake in each file is reported. A file that
  isn't `.csv` is a mistake unless it's hidden, and so are two files whose names differ only in case.
  A file name that isn't UTF-8 is refused. So is a folder with no decks, but a deck with no cards is
  fine.
- Headings and skills may be in any case, and blank rows are skipped. Other columns are ignored, and
  the summary names those that hold something. A column that's needed can't appear twice.
- An import is refused if its reviews would run past 9999-12-31.
- Only the user who ran the command can read the results, since they hold students' personal hints.
