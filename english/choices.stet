// Yes-or-no questions that list their options. An answer takes the list's place, and the shorter
// question is worded as if it had been answered by yes.

import ./answers
import ./clauses
import ./counts
import ./gaps
import ./lists { Listing }
import ./parties
import ./picks { Pick }
import ./viewpoint { Person }
import ./words { Word, key_at }
import ./yes_no
import ./slots { Frame }

pub fn is_yes_or_no_question(listing: Listing) -> Bool {
  clauses.auxiliary_of(key_at(words.split(listing.before), 0)) is not none
}

// Whether a pick is meant as a yes or a no. A letter isn't in "row M or N", but is in "Y or N".
pub fn is_yes_or_no(pick: Pick, options: [Text]) -> Bool {
  if answers.reply_of(pick.wording) is not :yes | :no { return false }
  replies = options.map(option => answers.reply_of(option))
  pick.wording.size > 1 or (replies.has(:yes) and replies.has(:no))
}

// Returns the statement's text around the answer.
pub fn frame(listing: Listing, pick: Pick, person: Person) -> Frame? {
  asked = try shorter_question(listing, pick.article_in(listing), pick.wording)
  if listing.leaves_choice_open() { return none }
  if pick.positions.size > 1 and is_in_subject(listing, pick.wording) { return none }
  if parties.is_unclear_in_list(listing, pick, asked, person) { return none }
  var statement = try yes_no.statement(asked, true, person)
  if not slots.has_whole(statement, pick.wording) { return none }
  if counts.is_one(pick) { statement = try counts.agreeing(listing, asked, statement) }
  slots.frame_of(statement)
}

// Returns the question that "both" or "all" says yes to.
pub fn question_of_all(listing: Listing) -> Text? {
  list = listing.text_with_and()
  if listing.leaves_choice_open() or is_in_subject(listing, list) { return none }
  listing.before
    + (if listing.article is some(article) { article + " " } else { "" })
    + list
    + listing.after
}

fn shorter_question(listing: Listing, article: Text?, answer: Str) -> List<Word>? {
  words.of_answered(listing.before + " " + (article else ""), answer, listing.after)
}

// Whether several options would be in the subject, if they stood in the list's place. An "and" or
// an "or" can mislead the search for a subject, so the first option is tried alone too.
pub fn is_in_subject(listing: Listing, several: Str) -> Bool {
  lands_in_subject(listing, several)
    or (listing.items.first() is some(first) and lands_in_subject(listing, first.text))
}

fn lands_in_subject(listing: Listing, answer: Str) -> Bool {
  asked = shorter_question(listing, listing.article, answer) else return false
  clauses.of_inverted(asked) is some(clause) and clause.subject.any(word => word.is_answer)
}
