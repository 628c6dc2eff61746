// Finds where a question's subject ends. There's no list of nouns, so this looks for the start of
// whatever follows the subject, and gives up where there's more than one likely place.

import ./amounts
import ./lexicon
import ./verbs
import ./words { Word, key_at, set_of }

// What the auxiliary leads one to expect after the subject. A complement is whatever follows "is",
// and a predicate is a complement that's known by its first word, such as "open" or "arriving".
pub type Follower = base_verb | participle | complement | predicate

// A row of content words. The head is the position of the first one that can be its noun.
pub data Run { head: Size, end: Size } where head < end

// These widen a pronoun, as in "you and Ann" or "you both".
const pronoun_extensions = set_of("and or , all both each guys")

// Returns how many of these words, which followed the auxiliary, are the subject.
pub fn size_in(phrase: [Word], follower: Follower) -> Size? {
  first = key_at(phrase, 0)
  second = key_at(phrase, 1)
  if lexicon.subject_pronouns.has(first) or first == "there" {
    return if pronoun_extensions.has(second) { none } else { 1 }
  }

  has_verdict = follower is :complement | :predicate and ends_in_verdict(phrase)
  if lexicon.demonstratives.has(first) and stands_alone(phrase, follower) {
    return if has_verdict and phrase.size == 3 { 2 } else { 1 }
  }

  if has_verdict {
    return if is_one_subject(phrase[..phrase.size - 1]) { phrase.size - 1 } else { none }
  }

  if follower == :complement and closing_measure(phrase) is some(at) and is_bare(phrase[..at]) {
    // The measure may be the last noun's in "is the room for guests over 18 years old".
    has_link = phrase[..at].any(word => lexicon.prepositions.has(word.key) and word.key != "of")
    return if has_link { none } else { at }
  }

  // Each pass takes one more run, as in "the price | of the room | on the left".
  var start = 0, has_only_of = true
  while start < phrase.size {
    decreases phrase.size - start

    run = try run_at(phrase, start)
    found = match follower {
      // "Like" may be the verb itself, as in "would your guest like a wake-up call".
      :base_verb if key_at(phrase, start - 1) == "like" => first_in(phrase, run, is_surely_verb)
      :base_verb => base_verb_in(phrase, run)
      :participle => first_in(phrase, run, lexicon.is_participle)
      :complement if has_only_of => predicate_in(phrase, run) else noun_complement_in(phrase, run)
      :complement | :predicate => predicate_in(phrase, run)
    }

    if found is some(size) { return size }
    if is_adverb_before_verb(phrase, run.end) { return run.end }

    // A longer run may hold a verb or an adjective that isn't listed.
    link = key_at(phrase, run.end)
    if run.end != run.head + 1 or not lexicon.prepositions.has(link) { return none }
    has_only_of = has_only_of and link == "of"
    start = run.end + 1
  }

  none
}

const measured = set_of("deep early high late long old overdue pregnant tall thick wide")

// The position of an ending such as "over 18 years old", where a noun comes before it.
fn closing_measure(phrase: [Word]) -> Size? {
  claim if result is some(at) { at <= phrase.size }

  unit_at = phrase.size - 2
  if unit_at < 2 or not measured.has(phrase[unit_at + 1].key) { return none }
  if not (amounts.is_unit(phrase[unit_at].key) and amounts.is_number(phrase[unit_at - 1].key)) {
    return none
  }

  noun_at = try phrase[..unit_at].find_last_where(word => not amounts.is_part_of_number(word.key))
  noun = phrase[noun_at]
  is_noun = lexicon.is_content(noun.key) and (noun.is_label() or not lexicon.is_modifier(noun.key))
  if not (is_noun or lexicon.demonstratives.has(noun.key)) { return none }

  // The first figure is the noun's in "is flight 123 two hours late".
  is_numbered =
    words.is_figure(phrase[noun_at + 1].key) and amounts.is_number(key_at(phrase, noun_at + 2))
  noun_at + if is_numbered { 2 } else { 1 }
}

// Whether nothing is said of a subject yet, as it is in "your son arriving" or "your son a child".
fn is_bare(phrase: [Word]) -> Bool {
  is_one_subject(phrase) and not phrase.any(word => {
    lexicon.is_gerund(word.key) or (lexicon.is_participle(word.key) and not word.is_label())
  })
}

// Tells "is the information above correct" from "is your temperature above normal".
fn ends_in_verdict(phrase: [Word]) -> Bool {
  key_at(phrase, phrase.size - 2) is "above" | "below"
    and key_at(phrase, phrase.size - 1) is "accurate" | "complete" | "correct" | "right" | "true"
}

// Refuses "your son getting the answers above" and "your name correct and the date above", in which
// something is said of the subject already. It also refuses "one of the statements above", since
// "one of them is not true" isn't what a no would mean.
fn is_one_subject(phrase: [Word]) -> Bool {
  for at, word in phrase {
    next = key_at(phrase, at + 1)
    if lexicon.is_content(word.key) and lexicon.begins_noun_phrase(next) { return false }
    if lexicon.adjectives.has(word.key) and lexicon.conjunctions.has(next) { return false }
    if word.key == "one" and next == "of" { return false }
  }

  true
}

// Tells "is this your room" from "is this room yours".
fn stands_alone(phrase: [Word], follower: Follower) -> Bool {
  second = key_at(phrase, 1)
  if not lexicon.is_content(second) or (phrase.size == 2 and follower != :predicate) { return true }

  match follower {
    :base_verb => is_surely_verb(second)
    :participle => second == "been"
    :complement | :predicate => is_predicate(second) and not lexicon.is_content(key_at(phrase, 2))
  }
}

// Returns the run of a noun phrase that begins at start, or none if no such phrase does.
pub fn run_at(phrase: [Word], start: Size) -> Run? {
  claim if result is some(run) { start <= run.head and run.end <= phrase.size }

  var head = start
  while head < phrase.size and lexicon.is_determiner(phrase[head].key) { head += 1 }
  var end = head
  while end < phrase.size and lexicon.is_content(phrase[end].key) { end += 1 }
  if end == head { return none }
  while head + 1 < end and comes_before_noun(phrase[head], phrase[head + 1]) { head += 1 }
  Run { head, end }
}

fn comes_before_noun(word: Word, next: Word) -> Bool {
  if word.is_label() and next.is_label() { return true }
  lexicon.is_modifier(word.key) and not is_surely_verb(next.key)
}

// The position of the first word after a run's head that passes a test.
fn first_in(phrase: [Word], run: Run, matches: fn(Str) -> Bool) -> Size? {
  require run.end <= phrase.size

  run.head + 1 + try phrase[run.head + 1..run.end].find_where(word => matches(word.key))
}

fn is_surely_verb(key: Str) -> Bool {
  lexicon.is_base_verb(key) and not lexicon.is_verb_like_noun(key)
}

fn base_verb_in(phrase: [Word], run: Run) -> Size? {
  require run.end <= phrase.size

  if first_in(phrase, run, is_surely_verb) is some(at) { return at }

  // "Work" is the verb of "does your phone work", since no other word could be.
  at = run.head + 1
  if first_in(phrase, run, lexicon.is_base_verb) != at { return none }
  for later in at + 1..phrase.size {
    key = phrase[later].key
    is_rival = if later < run.end { lexicon.is_base_verb(key) } else { is_surely_verb(key) }
    if is_rival and phrase[later - 1].key != "to" { return none }
  }

  at
}

pub fn is_predicate(key: Str) -> Bool {
  lexicon.adjectives.has(key)
    or lexicon.degrees.has(key)
    or lexicon.is_participle(key)
    or lexicon.is_gerund(key)
    or lexicon.time_adverbs.has(key)
    or lexicon.place_adverbs.has(key)
}

// Finds "clean" in "is your hotel room clean", and "bringing" in "is your son bringing food".
fn predicate_in(phrase: [Word], run: Run) -> Size? {
  require run.end <= phrase.size

  at = try first_in(phrase, run, is_predicate)
  key = phrase[at].key
  if key == "being" or lexicon.degrees.has(key) { return at }

  // In "is the room booked by Ann clean", the first predicate is still a part of the subject.
  last = phrase.size - 1
  if at < last and lexicon.adjectives.has(phrase[last].key) { return none }
  next = key_at(phrase, at + 1)
  ends_run = at + 1 == run.end or lexicon.time_adverbs.has(next) or lexicon.place_adverbs.has(next)
  if ends_run or verbs.has_form(key, :gerund) { at } else { none }
}

// Finds a complement by its position, when no word gives it away.
fn noun_complement_in(phrase: [Word], run: Run) -> Size? {
  require run.end <= phrase.size

  if first_in(phrase, run, is_predicate) is not none { return none }
  after_head = run.head + 1
  if run.end == phrase.size {
    // "Is your first name Ann", or "is your dog sociable".
    label = phrase[after_head..].find_where(word => word.is_label())
    if label is some(offset) { return after_head + offset }
    return if after_head + 1 == run.end { after_head } else { none }
  }

  // "Is your son a student".
  next = phrase[run.end].key
  if lexicon.begins_noun_phrase(next) { return run.end }

  // "Is your car in the garage", but not "is your car in the garage insured".
  if run.end != after_head or next == "of" or not lexicon.prepositions.has(next) { return none }
  place = try run_at(phrase, run.end + 1)
  if place.head + 1 == phrase.size { run.end } else { none }
}

fn is_adverb_before_verb(phrase: [Word], at: Size) -> Bool {
  next = key_at(phrase, at + 1)
  lexicon.adverbs.has(key_at(phrase, at))
    and (lexicon.is_base_verb(next) or is_predicate(next) or lexicon.articles.has(next))
}
