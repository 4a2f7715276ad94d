# Notes

## Open questions
- **What do the old decks export, and what does the class app import?** The spec names no formats.
  This program reads one CSV file for each student, and writes CSV files.
- **Should a missing card count as the weakest?** If a student has only reading and recall cards for
  a word, the weaker of those two decides. Otherwise a student who never made listening cards would
  lose all progress. The missing skill is shown beside the word's box. A card that exists but was
  never studied does count, and puts the word in the first box.
- **May a first review be further off than its box's interval?** Here it may. A word that earned 90
  days keeps its old date in a 30-day box, since pulling all such words forward would make a pileup.
- **May a postponement make a word wait longer than its weakest card earned?** Here it may, once. The
  rule about intervals is taken to be about the box, as the daily limit couldn't be kept otherwise.
- **Does the daily limit cover repeats?** Here it counts each word's first review in the class app.
  What comes after depends on the student's answers, and is up to the app.
- **Are two wordings of a meaning one meaning?** The program can't tell, so `은행` and `은행(금융)`
  stay separate words. A teacher can make the decks agree, and import them again.

## Rules that must always hold
1. My word never gets a longer interval than its weakest card earned, unless it's in the first box.
2. I keep my progress: each of my words arrives exactly once, in the highest box that rule 1 allows.
3. Different meanings of one spelling stay separate words.
4. I never have more imported reviews on one day than the daily limit.
5. Every review that's put off is listed, and none is put off past a day that had room for it.
6. Every personal hint that I lose is in the report.
7. The old decks are never changed, and the new files appear all together or not at all.
