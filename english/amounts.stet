// Fits an answer to "how many" or "how much".

import ./agents
import ./asks { Ask }
import ./clauses { Agreement, Clause }
import ./gaps
import ./lexicon
import ./nouns
import ./slots
import ./subjects
import ./words { Word, key_at, set_of }

const number_words = set_of("""
  zero one two three four five six seven eight nine ten eleven twelve thirteen fourteen fifteen
  sixteen seventeen eighteen nineteen twenty thirty forty fifty sixty seventy eighty ninety hundred
  thousand million billion dozen
  """)

// These come with a number, as in "at least two" or "two and a half".
const hedges = set_of("""
  a about almost an and approximately around at between exactly fewer just least less maybe more
  most nearly only or over roughly than to under up
  """)

// These stand in for a number. The second group needs an "of" before a noun.
const vague = set_of("enough few half little many several some")
const vague_with_of = set_of("bit couple dozens hundreds lot lots plenty thousands")

const time_units = set_of("second minute hour day night week weekend month year decade")

const other_units =
  set_of("cents dollars euros feet kilometers kilometres meters metres miles pounds")

pub fn is_number(key: Str) -> Bool {
  is_in_digits =
    words.is_figure(key) and key.chars.all(c => c is '0'..='9' | ',' | '.' | '-' | '–' | '/' | '+')
  is_in_digits or key.split('-').all(part => number_words.has(part))
}

// Whether a word can be in a number such as "at least twenty one".
pub fn is_part_of_number(key: Str) -> Bool { is_number(key) or hedges.has(key) }

// A figure that has its unit attached, such as "$5" or "500ml".
fn is_measure(key: Str) -> Bool {
  not is_number(key) and key.chars.first() is some('0'..='9' | '$' | '€' | '£' | '¥')
}

pub fn is_time_unit(key: Str) -> Bool { time_units.has(key.trim_suffix("s")) }

pub fn is_unit(key: Str) -> Bool { is_time_unit(key) or other_units.has(key) }

// How many of an answer's first words give a quantity, as "about two" does in "about two hours".
pub fn quantity_size(answer: [Word]) -> Size {
  size =
    answer.find_where(word => not (is_quantity(word.key) or hedges.has(word.key))) else answer.size
  has_quantity = answer[..size].any(word => is_quantity(word.key))
  if has_quantity or (size < answer.size and key_at(answer, size - 1) is "a" | "an") {
    size
  } else {
    0
  }
}

fn is_quantity(key: Str) -> Bool {
  is_number(key) or is_measure(key) or vague.has(key) or vague_with_of.has(key)
}

// The position of "rooms" in "double rooms with a view".
pub fn head_of(noun: [Word]) -> Size? {
  end = noun.find_where(word => not lexicon.is_content(word.key)) else noun.size
  noun[..end].find_last_where(word => nouns.is_plural(word.key))
}

// Returns the words that take the place of "how many" and its noun, and how a verb agrees with
// them.
pub fn count(noun: [Word], answer: [Word]) -> (List<Word>, Agreement)? {
  claim if result is some((phrase, _)) { slots.has_marker(phrase) }

  if key_at(noun, 0) == "times" and answer is [only] and only.key is "once" | "twice" {
    return ([slots.marker()] + noun[1..], :plural)
  }

  size = quantity_size(answer)
  if size == 0 or answer.any(word => is_measure(word.key)) { return none }
  last = answer[size - 1].key
  number_at = if last == "more" and size > 1 { size - 2 } else { size - 1 }
  is_one = last is "a" | "an"
    or (answer[number_at].key is "one" | "1"
      and not answer[..number_at].any(word => is_number(word.key)))
  agreement: Agreement = if is_one { :third_singular } else { :plural }
  var counted = copy noun
  head = head_of(noun)
  if is_one and head is some(at) { counted[at] = Word(nouns.singular(noun[at].text)) }

  // The answer may bring the noun itself, as "two rooms" does.
  repeated = answer[if key_at(answer, size) == "of" { size + 1 } else { size }..]
  if repeated.is_empty() {
    if size < answer.size or (hedges.has(last) and last != "more") { return none }
    if last == "more" and key_at(counted, 0) == "more" { _ = counted.remove(0) }
    needs_of = vague_with_of.has(last) and key_at(noun, 0) is not "" | "of"
    return ([slots.marker()] + words.split(if needs_of { "of" } else { "" }) + counted, agreement)
  }

  if noun.is_empty() { return ([slots.marker()], agreement) }
  if repeated.size <= (head else noun.size - 1) or not begins_with(counted, repeated) {
    return none
  }

  ([slots.marker()] + counted[repeated.size..], agreement)
}

fn begins_with(phrase: [Word], start: [Word]) -> Bool {
  start.size <= phrase.size
    and phrase[..start.size].map(word => word.key) == start.map(word => word.key)
}

// Returns the words that take the place of "how much" and its noun.
pub fn amount(noun: [Word], answer: [Word]) -> List<Word>? {
  claim if result is some(phrase) { slots.has_marker(phrase) }

  marker: List<Word> = [slots.marker()]
  size = quantity_size(answer)
  if size == 0 {
    return if noun.is_empty() and key_at(answer, 0) == "nothing" { marker } else { none }
  }

  last = answer[answer.size - 1].key
  has_unit = is_measure(last) or size < answer.size
  if noun.is_empty() or (has_unit and noun is [only] and only.key is "money" | "time") {
    return marker
  }

  if noun[0].key is "more" | "less" | "longer" | "further" { return none }
  if answer.size > noun.size and begins_with(answer[answer.size - noun.size..], noun) {
    return marker
  }

  if vague.has(last) { return marker + noun }

  // "Two" needs a unit, and "two cups of tea" is about something else.
  if is_number(last) or answer.size > size + 1 { return none }
  if noun[0].key == "of" { marker + noun } else { marker + [Word("of")] + noun }
}

// Tells "are children" from "are guests using" and "are there".
fn says_what_they_are(remainder: [Word]) -> Bool {
  remainder.size > 1
    and remainder[0].key is "are" | "were"
    and remainder[1..].all(word => {
      lexicon.is_content(word.key)
        and not word.key.ends_with("ing")
        and (lexicon.adjectives.has(word.key) or not subjects.is_predicate(word.key))
    })
    and not subjects.is_predicate(remainder[remainder.size - 1].key)
}

pub fn filled_with_count(ask: Ask, noun: [Word], answer: [Word]) -> Clause? {
  claim if result is some(done) { slots.is_filled(done) }

  (phrase, agreement) = try count(noun, answer)
  if ask.preposition is not none { return nouns.filled(ask, phrase, agreement, answer) }

  // "There are three people in your party" reads better than "three people are in your party".
  if clauses.auxiliary_of(key_at(ask.remainder, 0)) is some(:be(tense))
      and lexicon.prepositions.has(key_at(ask.remainder, 1)) {
    return Clause {
      subject: [Word("there")],
      agreement,
      auxiliary: :be(tense),
      rest: phrase + ask.remainder[1..],
    }
  }

  head = head_of(noun) else noun.size
  unit = key_at(noun, head)
  if not is_unit(unit) and says_what_they_are(ask.remainder) {
    // "One guest is children" would need a second noun to change.
    last = key_at(ask.remainder, ask.remainder.size - 1)
    if agreement != :plural and nouns.is_plural(last) { return none }
    return agents.clause_with(phrase, agreement, ask.remainder)
  }

  // A count of times, or of nights, may say how often or how long, and not what.
  if (unit == "times" or is_time_unit(unit)) and not ask.is_for_subject() {
    clause = try ask.clause_before_adverbial()
    ending = key_at(noun, head + 1)
    if unit == "times" or ending == "ago" {
      return clause.inserting(gaps.adverbial(clause), phrase)
    }

    is_object = gaps.lacks_noun(clause) or gaps.takes_time_as_object(clause)
    if ending is "" | "a" | "per" | "each" and not is_object {
      return clause.inserting(gaps.adverbial(clause), try nouns.after("for", phrase, answer))
    }
  }

  nouns.filled(ask, phrase, agreement, answer)
}
