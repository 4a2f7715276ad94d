// Says in a few lines what an import did, and what a teacher may want to look into.
import printf
import ./boxes { Boxes }
import ./class_decks { ClassDeck }
import ./folders { StudentDeck }
import ./students { Student }

pub fn summarize(
  old_decks: [StudentDeck],
  deck: ClassDeck,
  students: [Student],
  boxes: Boxes,
  has_sheet: Bool,
) -> Text {
  reviews = students.flat_map(student => student.reviews)
  longest_delay = reviews.map(review => review.delay_days()).max() else 0
  var summary = """
    Students: {students.size}
    Words in the class deck: {deck.entries.size}
    Spellings with several meanings: {deck.count_shared_spellings()}
    Box intervals in days: {boxes}
    Reviews: {reviews.size}
    Reviews of words that lacked a skill: {reviews.count(review => not review.missing_skills.is_empty())}
    Postponed reviews: {students.sum(student => student.postponements.size)}
    Longest postponement in days: {longest_delay}
    Lost hints: {students.sum(student => student.lost_hints.size)}
    """

  if has_sheet {
    unused = deck.wordings.count((_, wording) => wording.student_count == 0)
    joined = deck.wordings.count((_, wording) => wording.joined_to is not none) - unused
    summary.add("\nJoined words: {joined}\nUnused joins: {unused}")
  }

  // Such a column may hold notes of the student's own, which aren't in the report of lost hints.
  ignored = Set.of(old_decks.flat_map(old_deck => old_deck.deck.ignored_columns)).keys()
  if not ignored.is_empty() {
    summary.add("\nIgnored columns: {printf.replace_control_chars(ignored.join(", "))}")
  }

  summary
}
