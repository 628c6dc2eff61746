// Tells the country "US" from the asker's "us". Capitals usually settle it, and the first test here
// goes by them. The others are for where they may mislead.

import unicode
import ./lexicon
import ./picks { Pick }
import ./verbs
import ./words { Word, key_at, set_of }

// Such a word keeps its capitals in its key, so no rule on pronouns finds it.
pub fn is_in_capitals(text: Str) -> Bool { text == "US" }

// A transcript writes "US" in lower case before these.
const after_country = set_of("""
  address army citizen citizens citizenship dollar dollars military passport resident residents visa
  """)

// Whether the words around an "us" show it to be the country, as in "a us citizen". They don't in
// "send us dollars".
pub fn is_shown_at(phrase: [Word], at: Size) -> Bool {
  before = key_at(phrase, at - 1)
  verbs.find_any(before)?.objects != some(:up_to_two)
    and (lexicon.articles.has(before) or after_country.has(key_at(phrase, at + 1)))
}

// Where the asker wrote all in capitals, a phrase's "US" may be either, unless it has an article.
pub fn is_in_doubt_in(phrase: [Word], askers_text: Str) -> Bool {
  if askers_text.chars.any(unicode.is_lower) { return false }
  for at, word in phrase {
    has_article = key_at(phrase, at - 1) is "the" | "a"
    if not has_article and word.has_part(part => part == "us") { return true }
  }

  false
}

// A pick's "US" may be the asker too, where its option is spelled "us". The phrase has the pick's
// words, which are marked as the answer's.
pub fn is_in_doubt_in_pick(phrase: [Word], pick: Pick, options: [Text]) -> Bool {
  phrase.any(word => word.is_answer and is_in_capitals(word.text))
    and pick.positions.any(position => {
      options.get(position) is some(option) and words.split(option).any(word => word.key == "us")
    })
}
