// Questions that ask for their own subject, such as "who booked the room". Their words are already
// in a statement's order, but the verb has to agree with the answer.

import ./clauses { Agreement, Clause }
import ./lexicon
import ./subjects
import ./verbs
import ./words { Word, key_at }

// Returns the clause that these words make with the subject that they lack.
pub fn clause_with(subject: [Word], agreement: Agreement, phrase: [Word]) -> Clause? {
  require not phrase.is_empty()

  // In "who cooks and cleans", a second verb would have to agree too.
  if lexicon.may_join_verbs(phrase) { return none }
  first = phrase[0].key
  if clauses.auxiliary_of(first) is some(auxiliary) and not has_object(phrase) {
    return Clause { subject, agreement, auxiliary, rest: phrase[1..] }
  }

  // A past form is kept as it's spelled.
  if lexicon.is_past(first) {
    return Clause { subject, agreement, auxiliary: :absent, rest: phrase }
  }

  verb = try verbs.find_any(first)
  Clause { subject, agreement, auxiliary: :do(:present), rest: [Word(verb.base)] + phrase[1..] }
}

pub fn lacks_subject(phrase: [Word]) -> Bool {
  auxiliary = clauses.auxiliary_of(key_at(phrase, 0)) else return not phrase.is_empty()
  at = phrase[1..].find_where(word => not lexicon.adverbs.has(word.key)) else return false
  next = phrase[1 + at].key
  match auxiliary {
    :be(_) => lexicon.prepositions.has(next) or is_predicate_by_itself(phrase[1 + at..])
    :have(_) => lexicon.is_participle(next) or has_object(phrase)
    :modal(_) if next == "help" and lexicon.is_base_verb(key_at(phrase, at + 2)) => true
    :modal(_) => lexicon.is_base_verb(next) and subjects.size_in(phrase[1..], :base_verb) is none
    :do(_) | :absent => false
  }
}

// "Who is responsible", but not "what is high tea" or "what is there".
fn is_predicate_by_itself(phrase: [Word]) -> Bool {
  require not phrase.is_empty()

  first = phrase[0].key
  if first is "there" | "today" | "tomorrow" { return false }
  if not (subjects.is_predicate(first) or first == "best") { return false }

  // In "what is Fred still eating", the first word only looks like a participle.
  if phrase[0].is_label()
      and lexicon.adverbs.has(key_at(phrase, 1))
      and verbs.has_form(key_at(phrase, 2), :gerund) {
    return false
  }

  not (lexicon.is_modifier(first) and lexicon.is_content(key_at(phrase, 1)))
    or lexicon.time_adverbs.has(key_at(phrase, 1))
}

// Whether "have" is the main verb, as in "who has the key".
fn has_object(phrase: [Word]) -> Bool {
  clauses.auxiliary_of(key_at(phrase, 0)) is some(:have(_))
    and not phrase[1..].any(word => {
      lexicon.is_participle(word.key) or verbs.has_form(word.key, :participle)
    })
    and not lexicon.subject_pronouns.has(key_at(phrase, 1))
}
