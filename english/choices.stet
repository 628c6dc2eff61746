// Yes-or-no questions that list their options. An answer takes the list's place, and the shorter
// question is worded as if it had been answered by yes.

import ./clauses
import ./gaps
import ./lists { Listing }
import ./picks { Pick }
import ./viewpoint { Person }
import ./words { Word, key_at }
import ./yes_no

pub fn is_yes_or_no_question(listing: Listing) -> Bool {
  clauses.auxiliary_of(key_at(words.split(listing.before), 0)) is not none
}

// Returns the statement's text before the answer and after it.
pub fn frame(listing: Listing, pick: Pick, person: Person) -> (Text, Text)? {
  article: Text? = if pick.has_article {
    none
  } else {
    listing.article_of(try pick.positions.first())
  }

  lead = if article is some(word) { listing.before + " " + word } else { listing.before }
  asked = try words.of_answered(lead, pick.wording, listing.after)
  if viewpoint.is_unclear(asked, listing.before + listing.after, person) { return none }
  around_answer(try yes_no.statement(asked, true, person), words.split(pick.wording).size)
}

// Returns none unless the answer's words are all still there, in a row.
fn around_answer(statement: [Word], size: Size) -> (Text, Text)? {
  start = try statement.find_where(word => word.is_answer)
  if not (try statement.slice(start, start + size)).all(word => word.is_answer) { return none }
  text = words.join(statement[..start] + [gaps.marker()] + statement[start + size..])
  (before, after) = text.cut('?')
  (before, after else never)
}
