// Makes a noun agree with a pick of one, so that "one or two beds" gives "one bed". A number may be
// a name instead, as in "type 1 or 2 diabetes", so only the plainest case is changed.

import unicode
import ./clauses { Clause }
import ./lexicon
import ./lists { Listing }
import ./nouns
import ./picks { Pick }
import ./slots
import ./verbs
import ./words { Word, key_at, set_of }

pub fn is_one(pick: Pick) -> Bool {
  said = words.split(pick.wording)
  said.size == (if pick.has_article { 2 } else { 1 }) and key_at(said, said.size - 1) is "one" | "1"
}

// Takes a question with that pick in its list's place, and the statement that was made from it. The
// noun changes last, or the grammar would take the singular of "cans" or "mines" for no noun.
pub fn agreeing(listing: Listing, asked: [Word], take statement: List<Word>) -> List<Word>? {
  // The question's words decide, since "does flight 1 arrive" has become "flight 1 arrives".
  following = before_small_word(asked[(try slots.end_in(asked))..])
  plurals = following.count(looks_plural)
  if plurals == 0 { return statement }
  if plurals > 1 or not is_plain_plural(try following.first()) { return none }
  if not follows_verb_or_link(listing) or may_govern_verb(try clauses.of_inverted(asked)) {
    return none
  }

  edit noun = try statement.get(try slots.end_in(statement))
  noun = Word(nouns.singular(noun.text))
  statement
}

fn before_small_word(phrase: [Word]) -> [Word] {
  for at, word in phrase {
    // The adverb of "fully furnished rooms" is a part of the noun's phrase.
    is_inside = lexicon.adverbs.has(word.key) and lexicon.is_modifier(key_at(phrase, at + 1))
    is_small = not lexicon.is_content(word.key) or other_small_words.has(word.key)
    if is_small and not is_inside { return phrase[..at] }
  }

  phrase
}

// The rest of the grammar has no need to tell these from nouns.
const other_small_words = set_of("""
  & and/or besides despite except plus throughout
  hers herself himself itself myself ours ourselves theirs themselves yours yourself yourselves
  """)

fn looks_plural(word: Word) -> Bool { not only_ends_like_plural(word.key) and plurals_in(word) > 0 }

// Whether a word is plural just at its end, which is all that its singular changes.
fn is_plain_plural(word: Word) -> Bool {
  looks_plural(word) and nouns.is_plural(word.key) and plurals_in(word) == 1
}

fn only_ends_like_plural(key: Str) -> Bool {
  clauses.auxiliary_of(key) is not none
    or lexicon.adverbs.has(key)
    or lexicon.place_adverbs.has(key)
    or key is "afterwards" | "nowadays" | "onwards" | "perhaps"
}

// A mark may hide a plural, as in "sons-in-law", "beds/cots" or "years'". "Gb/s" has none. An
// apostrophe stays in its part, to tell "hours" from "hour's".
fn plurals_in(word: Word) -> Int {
  words
    .parts_of(word.key, c => unicode.is_letter(c) or c.is_digit() or c == '\'')
    .count(part => part.size > 1 and nouns.is_plural(part.trim_suffix("'")))
}

// Whether the list comes straight after a known verb, a preposition or a personal pronoun.
fn follows_verb_or_link(listing: Listing) -> Bool {
  if listing.article is not none { return false }
  before = words.split(listing.before)
  key = key_at(before, before.size - 1)
  verbs.find_any(key) is not none
    or key is "be" | "been" | "being"
    or clauses.auxiliary_of(key) is some(:be(_))
    or lexicon.prepositions.has(key)
    or key is "down" | "off" | "out" | "up"
    or lexicon.subject_pronouns.has(key)
    or lexicon.object_pronouns.has(key)
}

// Whether a verb may have to agree with the pick, as it does in "are one or two guests coming",
// "are there one or two drivers" and "do you think there are one or two drivers".
fn may_govern_verb(clause: Clause) -> Bool {
  if key_at(clause.subject, 0) == "there" { return true }
  if clause.subject.any(word => word.is_answer) { return true }
  for at, word in clause.rest {
    if word.is_answer { break }
    if word.key == "there" and clauses.auxiliary_of(key_at(clause.rest, at + 1)) is not none {
      return true
    }
  }

  false
}
