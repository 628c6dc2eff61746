// Notices a word that's only spelled like a pronoun, and so mustn't be put into another person.

import ./clauses
import ./country
import ./gaps
import ./lexicon
import ./words { Word, key_at, set_of }

// These can have a Roman numeral. The second set has one only when it's a title.
const graded = set_of("class level part phase stage type war")
const titles = set_of("annex appendix category chapter form grade schedule section tier title")

// As in "a us citizen", "a coal mine", "type I" or "a thank you note".
pub fn is_part_of_noun(phrase: [Word], at: Size) -> Bool {
  require at < phrase.size

  before = key_at(phrase, at - 1)
  match phrase[at].key {
    "us" => country.is_shown_at(phrase, at)
    "mine" => lexicon.articles.has(before)
      or key_at(phrase, at - 2) is "a" | "an"
      or before is "coal" | "copper" | "diamond" | "gold" | "salt"
    "i" => is_numeral(phrase, at)
    "you" => before == "thank" and lexicon.is_determiner(key_at(phrase, at - 2))
    else => false
  }
}

// Tells "part I" from "the part I ordered".
fn is_numeral(phrase: [Word], at: Size) -> Bool {
  require at < phrase.size

  noun = phrase.get(at - 1) else return false
  if not (graded.has(noun.key) or (noun.is_label() and titles.has(noun.key))) { return false }
  next = key_at(phrase, lexicon.after_adverbs(phrase, at + 1))
  has_verb =
    lexicon.is_past(next) or lexicon.is_base_verb(next) or clauses.auxiliary_of(next) is not none
  not (has_verb and key_at(phrase, at - 2) == "the")
}

// As in "Portland, ME", "do you mine coal" or "the phase I study".
pub fn may_be_other_word(phrase: [Word], at: Size) -> Bool {
  require at < phrase.size

  next = key_at(phrase, at + 1)
  match phrase[at].key {
    "me" => phrase[at].text == "ME"
    "mine" => at == 0 and lexicon.is_content(next) and not gaps.begins_adverbial(next)
    "i" => key_at(phrase, at - 2) == "the"
      and graded.has(key_at(phrase, at - 1))
      and lexicon.is_verb_like_noun(next)
    else => false
  }
}
