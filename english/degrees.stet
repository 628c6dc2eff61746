// Fits an answer to "how long", "how often", or "how" with an adjective such as "old".

import ./amounts
import ./asks { Ask }
import ./clauses { Clause }
import ./gaps
import ./lexicon
import ./nouns
import ./slots
import ./subjects
import ./verbs
import ./words { Word, key_at, set_of }

pub fn filled_with_duration(ask: Ask, answer: [Word]) -> Clause? {
  claim if result is some(done) { slots.is_filled(done) }

  clause = try ask.clause_before_adverbial()
  first = key_at(answer, 0)

  // The last word of "how long have you been logged in" doesn't go with the answer, though that of
  // "how long can you run a mile in" does.
  end = clause.main_size()
  has_particle = match key_at(clause.rest, end - 1) {
    "on" | "under" => true
    "in" => end <= gaps.main_verb(clause) + 2
    else => false
  }

  if first is "for" | "since" | "until" | "till" | "forever" | "overnight" | "all" {
    if (has_particle or gaps.after_stranded(clause) is none) and ask.preposition is none {
      return clause.inserting(gaps.adverbial(clause), [slots.marker()])
    }

    return if first == "for" { nouns.filled(ask, [slots.marker()], none, answer) } else { none }
  }

  // A bare "three" could be days or years.
  size = amounts.quantity_size(answer)
  if size == 0 or size == answer.size { return none }
  if ask.preposition is not none or (gaps.lacks_noun(clause) and not has_particle) {
    return nouns.filled(ask, [slots.marker()], none, answer)
  }

  if not amounts.is_time_unit(answer[answer.size - 1].key) { return none }
  clause.inserting(gaps.adverbial(clause), [Word("for"), slots.marker()])
}

// The first set goes before a verb, and the second begins a phrase that goes after it.
const early_frequencies =
  set_of("always frequently never occasionally often rarely seldom sometimes usually")

const late_frequencies = set_of("annually daily every monthly most on once twice weekly yearly")

pub fn filled_with_frequency(ask: Ask, answer: [Word]) -> Clause? {
  claim if result is some(done) { slots.is_filled(done) }

  clause = try ask.clause_before_adverbial()
  if answer is [only] and early_frequencies.has(only.key) {
    return clause.inserting(clause.verb_position(), [slots.adverb_marker()])
  }

  size = amounts.quantity_size(answer)
  unit = key_at(answer, size)
  is_rate = size > 0 and (unit is "times" | "once" | "twice" or amounts.is_time_unit(unit))
  start = if key_at(answer, 0) is "about" | "almost" | "only" { 1 } else { 0 }
  if not is_rate and not late_frequencies.has(key_at(answer, start)) { return none }
  clause.inserting(gaps.adverbial(clause), [slots.marker()])
}

// These follow their measure, as in "six feet tall". Others, such as "heavy", don't.
const spans = set_of("early late old")
const dimensions = set_of("deep high tall thick wide")

const other_time_units = set_of("centuries century hr hrs min mins mo mos mths wk wks yr yrs")
const length_units = set_of("""
  centimeter centimetre cm feet foot ft in inch inches kilometer kilometre km m meter meters metre
  metres mile miles mm px yard yards
  """)

const number_chars = ascii_set("0123456789.,")

// Whether an answer that begins with a quantity ends in a unit of this adjective.
fn is_measure_of(adjective: Str, answer: [Word]) -> Bool {
  has_half = answer.size > 3 and words.join(answer.last_items(3)) == "and a half"
  measure = answer.first_items(if has_half { answer.size - 3 } else { answer.size })
  last = key_at(measure, measure.size - 1)
  if last is "bit" | "little" { return true }

  // "Next week" has no number of its own.
  before = key_at(measure, measure.size - 2)
  has_number = amounts.is_number(before)
  is_counted = has_number
    or words.is_figure(last)
    or amounts.quantity_size(measure) == measure.size - if before == "of" { 2 } else { 1 }
  if not is_counted { return false }
  unit = last.trim_chars(number_chars)
  is_time = amounts.is_time_unit(unit) or other_time_units.has(unit)
  if spans.has(adjective) { return is_time }

  // Most things can be counted for a size, as in "two lanes wide".
  is_count = has_number and nouns.is_plural(unit) and not is_time and unit != "degrees"
  is_count or length_units.has(unit) or unit.starts_with("'") or unit == "\""
}

pub fn filled_with_degree(ask: Ask, adjective: Word, answer: [Word]) -> Clause? {
  claim if result is some(done) { slots.is_filled(done) }

  if ask.preposition is not none { return none }
  phrase = try degree(adjective, answer)
  clause = try clause_with_degree(ask)
  if clause.auxiliary is :be(_)
      and not lexicon.is_gerund(key_at(clause.rest, clause.verb_position())) {
    return clause.inserting(clause.verb_position(), phrase)
  }

  at = gaps.complement(clause) else gaps.description(clause)
  clause.inserting(at, phrase)
}

// In "how far is the hotel from the airport", the last words go with the adjective.
fn clause_with_degree(ask: Ask) -> Clause? {
  if clauses.auxiliary_of(ask.remainder[0].key) is some(:be(_))
      and subjects.run_at(ask.remainder, 1) is some(run)
      and key_at(ask.remainder, run.end) is "about" | "from" | "to" | "with"
      and not ends_in_verb(ask.remainder, run) {
    return clauses.with_subject(ask.remainder, run.end - 1)
  }

  ask.clause_before_adverbial()
}

// "Living" is no part of the subject in "how far is Ann living from Lima".
fn ends_in_verb(phrase: [Word], run: subjects.Run) -> Bool {
  last = key_at(phrase, run.end - 1)
  run.end > run.head + 1 and lexicon.is_gerund(last) and verbs.has_form(last, :gerund)
}

// Returns the words that take the place of "how" and its adjective.
fn degree(adjective: Word, answer: [Word]) -> List<Word>? {
  claim if result is some(phrase) { slots.has_marker(phrase) }

  last = key_at(answer, answer.size - 1)
  if last == adjective.key { return [slots.marker()] }
  if answer.all(word => lexicon.degrees.has(word.key)) { return [slots.marker(), adjective] }
  size = amounts.quantity_size(answer)
  if size == 0 { return none }

  // A bare number is an age. Otherwise it's a score, or has lost its unit.
  if amounts.is_number(last) or (last == "half" and size == answer.size) {
    return if adjective.key == "old" { [slots.marker()] } else { none }
  }

  if spans.has(adjective.key) or dimensions.has(adjective.key) {
    return if is_measure_of(adjective.key, answer) { [slots.marker(), adjective] } else { none }
  }

  if adjective.key is "big" | "far" | "fast" | "heavy" | "large" { [slots.marker()] } else { none }
}
