// The checks on who's who. They find a question or a pick whose statement would confuse whoever
// answers with the asker, or with someone else.

import ./country
import ./homographs
import ./lists { Listing }
import ./picks { Pick }
import ./pronouns { Party, Person }
import ./words { Word }

// Returns a question's words, or none if a listener couldn't tell who's who once they were retold.
pub fn words_to_retell(question: Str, person: Person) -> List<Word>? {
  asked = try words.of_question(question)
  if confused_by_retelling(asked, question, person) { none } else { asked }
}

fn confused_by_retelling(question: [Word], askers_text: Str, person: Person) -> Bool {
  match person {
    :first => country.is_in_doubt_in(question, askers_text)
    :second => false
    :third(_) => shares_pronoun(question, person)
  }
}

// As "he", "do you know his name" would give "he knows his name".
fn shares_pronoun(question: [Word], person: Person) -> Bool {
  new = pronouns.retold_as(:you, person) else return false
  question.any(word => word.has_part(part => part == new.subject or part == new.possessive))
    and question.any(word => word.has_part(part => part == "you"))
}

// An answer's "my" or "your" can't be changed. So outside the first person, an answer to an open
// question is quoted, to show whose word it is.
pub fn needs_quoting(answer: [Word], person: Person) -> Bool {
  person != :first and answer.any(word => not pronouns.parties_in(word).is_empty())
}

// A listed option is in the asker's words, and a pick keeps them, so in my statement their "our
// driver" would become mine. This takes a yes-or-no question with the pick in its list's place.
pub fn confused_by_inside_pick(
  listing: Listing,
  asked: [Word],
  pick: Pick,
  person: Person,
) -> Bool {
  may_name_a_party(asked, pick, listing)
    or confused_by_retelling(asked, listing.before + listing.after, person)
}

// Only the first person needs this check and the next, since the others quote such a pick. The
// rest of the question is checked when it's retold, so these read just the pick's own words.
pub fn confused_by_closing_pick(listing: Listing, pick: Pick, person: Person) -> Bool {
  if person != :first { return false }
  said = words.split(pick.article_in(listing) else "") + words.of_answer(pick.wording)
  may_name_a_party(said, pick, listing)
    or country.is_in_doubt_in(said, listing.before + listing.after)
}

// Options that aren't in the question may be in my words, as "my sister" is.
pub fn confused_by_unlisted_pick(options: [Text], pick: Pick, person: Person) -> Bool {
  if person != :first { return false }
  said = words.of_answer(pick.wording)
  named_by_answer(said).any(party => party != :i)
    or country.is_in_doubt_in_pick(said, pick, options)
}

// Takes any phrase that has the pick's words, marked as the answer's.
fn may_name_a_party(phrase: [Word], pick: Pick, listing: Listing) -> Bool {
  not named_by_answer(phrase).is_empty()
    or country.is_in_doubt_in_pick(phrase, pick, listing.items.map(item => item.text))
}

// Whom an answer speaks of where it stands in a phrase. "Type I" shows itself to be no one.
fn named_by_answer(phrase: [Word]) -> List<Party> {
  var named = List<Party>()
  for at, word in phrase {
    if word.is_answer and not homographs.is_part_of_noun(phrase, at) {
      named += pronouns.parties_in(word)
    }
  }

  named
}
