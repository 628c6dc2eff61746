// Finds a pick that would leave unclear who is meant. An option is in the asker's words, and a
// pick keeps them, so in my statement their "our driver" would become mine.

import ./lists { Listing }
import ./picks { Pick }
import ./pronouns { Person }
import ./viewpoint
import ./words { Word }

// Takes a question's words, with the pick in its list's place.
pub fn is_unclear_in_list(listing: Listing, pick: Pick, asked: [Word], person: Person) -> Bool {
  not viewpoint.parties_in_answer(asked).is_empty()
    or hides_us(pick, asked, listing.items.map(item => item.text))
    or viewpoint.is_unclear(asked, listing.before + listing.after, person)
}

// Outside the first person, this pick and the next are put in quotation marks instead.
pub fn is_unclear_in_closing_list(listing: Listing, pick: Pick, person: Person) -> Bool {
  if person != :first { return false }
  said = words.split(pick.article_in(listing) else "") + words.of_answer(pick.wording)
  is_unclear_in_list(listing, pick, said, person)
}

// Options that aren't in the question may be in my words, as "my sister" is.
pub fn is_unclear_unlisted(options: [Text], pick: Pick, person: Person) -> Bool {
  if person != :first { return false }
  said = words.of_answer(pick.wording)
  viewpoint.parties_in_answer(said).any(party => party != :i) or hides_us(pick, said, options)
}

// "US" is taken for the country, but not where its option is spelled "us".
fn hides_us(pick: Pick, said: [Word], options: [Text]) -> Bool {
  said.any(word => word.is_answer and word.key == "US") and pick.positions.any(position => {
    options.get(position) is some(option) and words.split(option).any(word => word.key == "us")
  })
}
