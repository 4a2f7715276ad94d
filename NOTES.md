# Notes

## Open questions
None.

## Rules that must always hold
1. Each of my words arrives exactly once, in the highest box whose interval is no longer than its
   weakest card earned, or else in the first box.
2. Different words, such as two meanings of one spelling, become one exactly when the teacher's joins
   lead them to the same word. Joined cards are then one word for every rule here.
3. How an accent is stored never splits my word. Spellings or meanings that match still match when
   both have the same joiner in the same place.
4. I never have more imported reviews on one day than the daily limit, and I have none on a day that
   any `--days-off` gave.
5. Every review that's put off is listed, and none is put off past an open day that had room for it.
   Any `was_due` in that list is a date on one of my cards for that word.
6. My words aren't pulled forward into a pileup: none comes up before one of its cards needs it.
7. Days off never change a word's box, or make its review earlier than it would be without them.
8. Every personal hint that I lose is in the report, and nothing that I didn't write is.
9. The old decks and the teacher's sheet are never changed, and the new files appear all together or
   not at all.
10. Giving an import's `joins.csv` back unedited, with the same decks and options, gives the same five
    files.

## Other rules
### Matching words
- Two cards are for the same word if their spellings and meanings match. Extra spaces, invisible
  characters and how an accent or a Hangul syllable is stored never count. Case, full-width and
  similar forms, and the shape of a dash or an apostrophe (' ‘ ’ ʼ, a backtick or ´) count only in
  the meaning.
- The tildes `~`, `～`, `∼` and `〜` match in a spelling or a meaning, and none of them matches a dash.
  Every file writes a meaning with `~`. Spellings, hints and students' names keep their tildes.
- The invisible characters are control characters, U+FFFC and all that Unicode calls ignorable, such
  as soft hyphens and marks of text direction. A Hangul filler or an empty braille cell is a space.
- A joiner is a zero-width joiner or non-joiner, a variation selector or a flag's tag. It counts
  where it may change what's before it, such as an emoji or a letter of another script, but never
  after a Latin or Korean letter, or a tilde. It goes by that character without its accents, so it
  counts after `й`, but not after `ở` or `≠`. In a spelling it goes by the plain form, so there it
  doesn't count after `’`, a dash or `™`, nor after a digit or a Greek letter. So a digit's keycap
  emoji matches with or without its selector, in a spelling only.

### The class deck and the sheet of joins
- The class deck spells a word as most of its own cards do, so cards that are joined to it have no
  vote. In a tie it prefers lower case, then any apostrophe to a backtick or ´, and then plain
  characters such as ' to ’.
- A target with no cards is spelled by the first row that sends a word straight to it, even an unused
  row. Any other word on no card is spelled by the first row that joins it.
- Word ids follow the deck's sorted order, so they can change if the decks do.
- A row whose target is its own word does nothing: it clashes with no other row, spells no target,
  and isn't an unused join.
- `meanings` in `joins.csv` is counted after joining, so it can be 0.

### Boxes, reviews and hints
- Every card that a student has for a word counts, even a second one for one skill. One that was never
  studied puts its word in the first box, and makes it wanted by the start. A missing card doesn't
  count, and its skill is shown beside the word's box.
- A strong word keeps its old date, even beyond its box's interval. So one that earned 90 days may
  wait that long in a 30-day box.
- On a full day, the word with the shortest interval among its studied cards goes first. Those are
  the cards with a date, even with an interval of 0. A tie goes to the word that was wanted earlier,
  and then by the deck's order. Words that were never studied at all go last.
- A weak word from a closed Saturday can take Monday from a stronger word that was due then, whose
  reason is `daily_limit`.
- A hint that's on several cards of a word, in exactly the same characters, is reported once, with
  their skills. A hint with nothing visible in it isn't reported.

### Reading and refusing
- Any kind of space around an item of `--days-off` is ignored.
- Headings and skills may be in any case, and blank rows are skipped. A deck's other columns are
  ignored, and the summary names those that hold something. A column that's needed can't appear twice.
- One bad file stops the whole import, and the first mistake in each file is reported. The sheet's
  comes last. Its rows are checked one by one, then for different targets, and then for loops. A sheet
  that can't be read is exit 2 even if a deck has a mistake.
- A file that isn't hidden is a mistake unless it's `.csv` and its name is UTF-8, and so are two files
  whose names differ only in case. A folder with no decks is refused, but a deck with no cards is fine.
- A hidden file is refused if its name ends in `.csv` or `.csv.icloud`, in any case, unless it begins
  with `._`. All other hidden files are skipped.
- Only spellings and meanings are checked for damaged text, including a sheet's targets and its rows
  that join nothing. Extra spaces and invisible characters are set aside first.
- A meaning is refused if it holds `??` and has only ASCII characters, with any tilde taken as `~`. So
  `～??` is refused, while `?`, `뭐라고??` and a spelling with `??` are valid.
- `#NAME?` has to be the whole text, apart from any joiner. Case and width count, so `#name?` is valid.
- A deck's cell of several lines, in any column or heading, is refused if one line, split at commas,
  has a skill's name as one piece and a whole number as another. Case and spaces around a piece are
  ignored, and the number may have a sign and be of any size. Lines end in LF or CR LF, and the
  message gives the line where the row begins.
- A sheet's cell has several lines if it holds an LF or a CR, in any column or heading.
- An import is refused if its reviews would run past 9999-12-31.
