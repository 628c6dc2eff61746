// Questions that offer a choice. `reading_of` says what an answer to one means, and `refuses` says
// whether a pick would mislead. Where a yes-or-no question lists its options, a pick takes the
// list's place, and the shorter question is worded as if it had been answered by yes.

import unicode
import ../terms
import ./answers
import ./clauses
import ./counts
import ./lists { Listing }
import ./parties
import ./picks { Pick }
import ./pronouns { Person }
import ./slots { Frame }
import ./words { Word, key_at }
import ./yes_no

// A yes or a no is one of the options here. A sweep, such as "both" or "neither", is said of all
// that a yes-or-no question lists.
pub type Reading = yes | no | sweep(Listing, answers.Sweep) | pick(Pick, Place)

// Where a question has its options.
pub type Place =
  | unlisted                     // "When will you arrive?"
  | closing(Listing)             // "When will you arrive, Friday or Saturday?"
  | inside(Listing, List<Word>)  // "Is it Friday or Saturday?", and its words with the pick there.

// Returns none unless an answer has exactly one meaning.
pub fn reading_of(question: Str, options: [Text], answer: Str) -> Reading? {
  claim if result is some(reading) {
    picks.menu_of(options) is some(menu) and match reading {
      :yes => terms.is_yes(answer)
      :no => terms.is_no(answer)
      :sweep(_, sweep) =>
        answers.sweep_of(answer) == sweep and lists.search(question, options) is :once(_)
      :pick(pick, _) => menu.pick(unicode.trim(answer)) == pick
    }
  }

  named = (try picks.menu_of(options)).pick(unicode.trim(answer))
  if named?.is_ambiguous == true { return none }
  match lists.search(question, options) {
    :twice => none
    :absent => {
      pick = try named
      match answers.reply_of(answer) {
        :yes => :yes
        :no => :no
        :other | :skipped => :pick(pick, :unlisted)
      }
    }
    :once(listing) if not is_yes_or_no_question(listing) => {
      // Without options too, a yes or a no doesn't answer "which".
      if answers.reply_of(answer) == :other { :pick(try named, :closing(listing)) } else { none }
    }
    :once(listing) if named is some(pick) and not is_yes_or_no(pick, options) => {
      asked = try shorter_question(listing, pick.article_in(listing), pick.wording)
      :pick(pick, :inside(listing, asked))
    }
    :once(listing) => :sweep(listing, try answers.sweep_of(answer))
  }
}

fn is_yes_or_no_question(listing: Listing) -> Bool {
  clauses.auxiliary_of(key_at(words.split(listing.before), 0)) is not none
}

// Whether a pick is meant as a yes or a no. A letter isn't in "row M or N", but is in "Y or N".
fn is_yes_or_no(pick: Pick, options: [Text]) -> Bool {
  if answers.reply_of(pick.wording) is not :yes | :no { return false }
  replies = options.map(option => answers.reply_of(option))
  pick.wording.size > 1 or (replies.has(:yes) and replies.has(:no))
}

// Whether a pick's statement would leave in doubt what was chosen, or who's who.
pub fn refuses(pick: Pick, place: Place, options: [Text], person: Person) -> Bool {
  match place {
    :unlisted => parties.confused_by_unlisted_pick(options, pick, person)
    :closing(listing) => parties.confused_by_closing_pick(listing, pick, person)
    :inside(listing, asked) => listing.leaves_choice_open()
      or (pick.positions.size > 1 and is_in_subject(listing, pick.wording))
      or parties.confused_by_inside_pick(listing, asked, pick, person)
  }
}

// Words the question that has a pick in its list's place. Returns none where a yes to it would fall
// back, where the pick's words would have to change, or where a noun can't be made to agree.
pub fn frame(listing: Listing, asked: [Word], pick: Pick, person: Person) -> Frame? {
  var statement = try yes_no.statement(asked, true, person)
  if not slots.has_whole(statement, pick.wording) { return none }
  if counts.is_one(pick) { statement = try counts.agreeing(listing, asked, statement) }
  slots.frame_of(statement)
}

// Returns the question that "both" or "all" says yes to.
pub fn question_of_all(listing: Listing) -> Text? {
  list = listing.text_with_and()
  if listing.leaves_choice_open() or is_in_subject(listing, list) { return none }
  listing.before
    + (if listing.article is some(article) { article + " " } else { "" })
    + list
    + listing.after
}

fn shorter_question(listing: Listing, article: Text?, answer: Str) -> List<Word>? {
  words.of_answered(listing.before + " " + (article else ""), answer, listing.after)
}

// Whether several options would be in the subject, if they stood in the list's place. An "and" or
// an "or" can mislead the search for a subject, so the first option is tried alone too.
pub fn is_in_subject(listing: Listing, several: Str) -> Bool {
  lands_in_subject(listing, several)
    or (listing.items.first() is some(first) and lands_in_subject(listing, first.text))
}

fn lands_in_subject(listing: Listing, answer: Str) -> Bool {
  asked = shorter_question(listing, listing.article, answer) else return false
  clauses.of_inverted(asked) is some(clause) and clause.subject.any(word => word.is_answer)
}
