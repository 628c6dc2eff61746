// Fits an answer that says when, with the preposition that it needs.

import ./amounts
import ./asks { Ask }
import ./clauses { Clause }
import ./gaps
import ./lexicon
import ./nouns
import ./slots
import ./verbs
import ./words { Word, key_at, set_of }

const weekdays = set_of("""
  monday tuesday wednesday thursday friday saturday sunday weekday weekend
  mon tue tues wed thu thur thurs fri sat sun
  """)

const months = set_of("""
  january february march april may june july august september october november december
  jan feb mar apr jun jul aug sep sept oct nov dec
  """)

const periods = set_of("spring summer autumn fall winter morning afternoon evening")
const instants = set_of("noon midday midnight dawn dusk sunrise sunset night lunchtime")
const clock_words = set_of("am pm a.m. p.m. o'clock past")

// Returns the words that go before the answer, which may be none at all, or none if it doesn't look
// like a time. A bare "5" is only a time if the question asked for an hour.
fn lead_in(answer: [Word], asks_for_hour: Bool) -> Str? {
  first = key_at(answer, 0)
  second = key_at(answer, 1)
  if needs_no_preposition(answer) { return "" }
  if weekdays.has(first.trim_suffix("s")) or weekdays.has(first) { return "on" }
  if instants.has(first) or is_clock_time(answer) { return "at" }
  if periods.has(first.trim_suffix("s")) {
    return if answer.size == 1 { "in the" } else { "in" }
  }

  if first == "the" and periods.has(second) { return "in" }
  if first == "the" and (second == "weekend" or is_day(second)) { return "on" }
  if months.has(first) {
    return if second == "the" or is_day(second) { "on" } else { "in" }
  }

  if is_day(first) and answer.any(word => months.has(word.key)) { return "on" }
  if asks_for_hour and answer.all(word => amounts.is_number(word.key)) { return "at" }
  if answer.size == 1 and is_year(first) { return "in" }
  if is_numeric_date(first) { "on" } else { none }
}

fn needs_no_preposition(answer: [Word]) -> Bool {
  first = key_at(answer, 0)
  lexicon.prepositions.has(first)
    or gaps.begins_time(first)
    or first is "this" | "when" | "once" | "anytime" | "asap" | "right" | "recently"
    or key_at(answer, answer.size - 1) == "ago"
}

// Whether a word makes a time of the "last" or "every" before it.
pub fn names_time(key: Str) -> Bool {
  amounts.is_time_unit(key)
    or amounts.is_number(key)
    or weekdays.has(key)
    or months.has(key)
    or periods.has(key)
    or instants.has(key)
    or key is "christmas" | "easter" | "few" | "other" | "quarter" | "season" | "term" | "time"
}

// "9:30", "5pm", "five o'clock" or "half past two".
fn is_clock_time(answer: [Word]) -> Bool {
  first = key_at(answer, 0)
  hour = answer.find_where(word => not amounts.is_number(word.key)) else answer.size
  if hour > 0 and clock_words.has(key_at(answer, hour)) { return true }
  if first is "half" | "quarter" { return key_at(answer, 1) is "past" | "to" }
  words.is_figure(first)
    and not is_numeric_date(first)
    and (first.has(':') or clock_words.has(first.trim_start_chars(hour_chars)))
}

const hour_chars = ascii_set("0123456789.")
const date_separators = ascii_set("-/.")

const ordinal_words = set_of("""
  first second third fourth fifth sixth seventh eighth ninth tenth eleventh twelfth thirteenth
  fourteenth fifteenth sixteenth seventeenth eighteenth nineteenth twentieth thirtieth
  """)

fn is_day(key: Str) -> Bool {
  (tens, ones) = key.cut('-')
  nouns.is_ordinal(key)
    or ordinal_words.has(ones else tens)
    or (key.to_u64() is some(day) and 1 <= day <= 31)
}

fn is_year(key: Str) -> Bool { key.size == 4 and key.to_u64() is not none }

fn is_numeric_date(key: Str) -> Bool {
  parts = key.split_in(date_separators)
  parts.size == 3 and parts.all(part => part.to_u64() is not none)
}

// Tells "what day do you leave" from "what day do you prefer" and "what day is it".
pub fn asks_when(ask: Ask, noun: [Word]) -> Bool {
  unit = key_at(noun, noun.size - 1)
  if unit is not "time" | "hour" | "age" | "day" | "days" | "date" | "month" | "year" {
    return false
  }

  if ask.is_for_subject() { return false }
  clause = ask.clause_before_adverbial() else return false
  if gaps.complement(clause) is not none { return unit == "time" and clause.subject[0].key != "it" }
  not (gaps.lacks_object(clause)
    and gaps.listed_verb(clause) is some(verb)
    and choosing_verbs.has(verb.base))
}

const choosing_verbs =
  set_of("book choose like mean need pick prefer recommend request say select want")

// A closing "in" or "on" is the verb's unless it goes with the question's noun, as it does in "what
// day do you arrive on".
fn ends_in_particle(ask: Ask, clause: Clause) -> Bool {
  unit = if ask.topic is :thing(noun) { key_at(noun, noun.size - 1) } else { "" }
  end = clause.main_size()
  before = key_at(clause.rest, end - 2)
  if (verbs.find_any(before)?.base else before) is "arrive" | "born" | "depart" | "leave" {
    return false
  }

  match key_at(clause.rest, end - 1) {
    "in" if unit is not "month" | "year" => true
    "on" if unit is not "day" | "days" | "date" => true
    else => gaps.ends_in_phrasal_verb(clause)
  }
}

// "When can you come by" may ask about a visit or a deadline.
fn may_end_in_particle(clause: Clause) -> Bool {
  end = clause.main_size()
  verb = verbs.find_any(key_at(clause.rest, end - 2)) else return false
  key_at(clause.rest, end - 1) is "by" | "through"
    and verb.base is "call" | "come" | "drop" | "fall" | "get" | "go" | "pass" | "stop"
}

pub fn filled(ask: Ask, answer: [Word]) -> Clause? {
  claim if result is some(done) { slots.is_filled(done) }

  asks_for_hour =
    ask.topic is :thing(noun) and key_at(noun, noun.size - 1) is "time" | "hour" | "age"
  var clause = try ask.clause_before_adverbial()
  preposition = try lead_in(answer, asks_for_hour)
  var asked = ask.preposition
  end = clause.main_size()
  if gaps.after_stranded(clause) == end and not ends_in_particle(ask, clause) {
    if may_end_in_particle(clause) { return none }
    asked = clause.rest.remove(end - 1)
  }

  // The answer decides among "at", "on" and "in", but "until" or "by" is a part of the question.
  phrase = if asked is some(word) and word.key is not "at" | "on" | "in" {
    try nouns.after(word.key, [slots.marker()], answer)
  } else {
    words.split(preposition) + [slots.marker()]
  }

  clause.inserting(gaps.adverbial(clause), phrase)
}
