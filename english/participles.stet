// Tells whether a participle that closes a question may be what's said of its subject. It is in "is
// the person driving the car insured", where "driving" only looks like the verb after "is".

import ./clauses
import ./gaps
import ./lexicon
import ./subjects
import ./words { Word, key_at, set_of }

// Forms ask whether someone or something is one of these, and they seldom just describe a noun.
const statuses = set_of("""
  approved cleaned confirmed employed insured licensed married qualified registered taxed vaccinated
  """)

// These often describe the noun or the action before them, as in "eating the food provided".
const descriptions = set_of("""
  advised allocated assigned described drunk exhausted given incurred needed offered prescribed
  provided recommended refreshed requested required rested served shown supplied tired
  """)

// How likely a subject is to have more words after its noun. "Your son" says who's meant, "the
// school" may not, and "the person" doesn't.
type Subject = definite | open | vague

// A participle straight after one of these goes with it, as in "getting married" or "as planned".
const introducers = set_of("""
  as be become becoming been being feel feeling get getting kept look looking remain remaining seem
  stay than to until
  """)

// These take an object and then a participle, as in "getting the car repaired". The second set more
// often takes just an object, as in "making the claim".
const take_participle = set_of("get getting have having keep keeping need needing want wanting")
const may_take_participle = set_of("leave leaving make making")

// The phrase is the words after a form of "be", of which `size` were found to be the subject.
pub fn closes_second_predicate(phrase: [Word], size: Size) -> Bool {
  require size <= phrase.size

  subject = subject_kind(phrase[..size]) else return false
  rest = phrase[size..]
  at = rest.find_where(word => not lexicon.adverbs.has(word.key)) else return false
  if not subjects.is_predicate(rest[at].key) { return false }
  (predicate, participle) = cut_at_participle(rest[at..]) else return false
  is_apart(participle, predicate, subject)
}

// Returns none for a subject such as "you" or "this", which no verb can be a part of.
fn subject_kind(subject: [Word]) -> Subject? {
  first = key_at(subject, 0)
  if subject.size == 1
      and (lexicon.subject_pronouns.has(first) or first is "that" | "there" | "these" | "this") {
    return none
  }

  if key_at(subject, subject.size - 1) is "people" | "person" | "those" { return :vague }
  if lexicon.articles.has(first) or lexicon.indefinite_persons.has(first) {
    :open
  } else {
    :definite
  }
}

// Whether a participle stands apart from the predicate that comes before it.
fn is_apart(participle: Str, predicate: [Word], subject: Subject) -> Bool {
  verb = key_at(predicate, 0)
  last = predicate.last() else return false
  is_status = statuses.has(participle)
  if introduces_participle(last.key) or ends_in_subject(predicate, is_status) { return false }
  is_asked_of_subject = is_status and subject != :definite
  is_action = lexicon.is_gerund(verb) and verb != "being"
  if predicate.size == 1 { return is_action and is_asked_of_subject }

  has_pronoun = lexicon.object_pronouns.has(last.key)
  if predicate.any(word => take_participle.has(word.key)) {
    return not has_pronoun and (is_asked_of_subject or (is_action and subject == :vague))
  }

  // Most participles describe the noun before them in "is it included in the price quoted".
  if not is_action {
    return is_status or (key_at(predicate, 1) == "by" and last.is_label())
  }

  if predicate.any(word => may_take_participle.has(word.key)) {
    if has_pronoun or descriptions.has(participle) { return false }
    return is_status or subject != :definite
  }

  subject != :definite or not descriptions.has(participle)
}

fn introduces_participle(key: Str) -> Bool {
  introducers.has(key)
    or (lexicon.begins_noun_phrase(key) and key != "her")
    or lexicon.conjunctions.has(key)
    or lexicon.subordinators.has(key)
    or clauses.auxiliary_of(key) is not none
}

// These may begin an inner clause, as in "working as you expected", though they don't always.
const clause_openers = set_of("after as before hoping like saying since sure than thinking until")

// Whether a verb after these words would be an inner clause's, as in "driving the car you rented".
fn ends_in_subject(predicate: [Word], is_status: Bool) -> Bool {
  last = predicate.last() else return false
  is_pronoun = lexicon.subject_pronouns.has(last.key)
  if is_pronoun and not lexicon.object_pronouns.has(last.key) { return true }

  // Find the word before that pronoun, name or noun phrase.
  var at = predicate.size - 2
  if not (is_pronoun or last.is_label()) {
    at = predicate.find_last_where(word => not lexicon.is_content(word.key)) else return false
    if predicate[at + 1..].any(word => lexicon.is_past(word.key)) { return false }
    if lexicon.begins_noun_phrase(predicate[at].key) { at -= 1 }
  }

  if key_at(predicate, at) == "that" { at -= 1 }
  opener = key_at(predicate, at)
  if lexicon.subordinators.has(opener) or lexicon.question_words.has(opener) { return true }

  // A status is likelier to follow a second object, as in "giving your son a lift insured".
  if (is_status and not is_pronoun) or key_at(predicate, at - 1) == "looking" { return false }
  clause_openers.has(opener) or is_object(predicate, at)
}

// Tells "car" in "driving the car" from the last words of "going to drive" and "picking up".
fn is_object(predicate: [Word], at: Int) -> Bool {
  word = predicate.get(at) else return false
  at > 0
    and lexicon.is_content(word.key)
    and not (word.is_label() or gaps.is_particle(word.key))
    and (not lexicon.is_base_verb(word.key) or lexicon.is_determiner(key_at(predicate, at - 1)))
}

// Cuts off an ending such as "fully insured and licensed", and returns the words before it and its
// last participle. Returns none if the phrase has no such ending.
fn cut_at_participle(phrase: [Word]) -> ([Word], Str)? {
  last = try phrase.find_last_where(word => word.key is not "now" | "today" | "too" | "yet")
  if not may_be_predicate(phrase, last) { return none }
  var start = last
  while start > 1 {
    decreases start

    before = phrase[start - 1]
    earlier = phrase[start - 2].key
    is_joined = lexicon.conjunctions.has(before.key)
      and (may_be_predicate(phrase, start - 2) or (start > 2 and lexicon.adjectives.has(earlier)))
    if is_joined or (earlier == "a" and before.key is "bit" | "little") {
      start -= 2
    } else if is_adverb(before) {
      start -= 1
    } else {
      break
    }
  }

  (phrase[..start], phrase[last].key)
}

// These are nouns, or say how something is done, though they're spelled like participles.
const look_alikes = set_of("""
  breed feed left moped seaweed seed weed unaccompanied unaided unassisted unattended unsupervised
  """)

// Whether a word after a phrase's first is a participle, and not a name or the "read" of "help Ann
// read".
fn may_be_predicate(phrase: [Word], at: Size) -> Bool {
  require at < phrase.size

  key = phrase[at].key
  is_name = phrase[at].is_label() and not phrase[0].is_label()
  at > 0
    and lexicon.is_participle(key)
    and not (is_name or look_alikes.has(key))
    and (key == "hurt" or not lexicon.is_base_verb(key))
}

fn is_adverb(word: Word) -> Bool {
  lexicon.adverbs.has(word.key)
    or lexicon.degrees.has(word.key)
    or word.key == "well"
    or (word.key.ends_with("ly") and word.key is not "family" | "supply" and not word.is_label())
}
