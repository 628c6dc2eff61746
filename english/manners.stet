// Fits an answer to a bare "how" or to "why".

import ./answers
import ./asks { Ask }
import ./clauses { Clause }
import ./gaps
import ./lexicon
import ./slots
import ./verbs
import ./words { Word, key_at, set_of }

// These take "by" and no article.
const means = set_of("""
  air bicycle bike boat bus cab call car card check cheque coach courier e-mail email fax ferry hand
  letter mail message metro phone plane post rail sea sms subway taxi telephone text train tram
  transfer
  """)

pub fn filled_with_manner(ask: Ask, answer: [Word]) -> Clause? {
  claim if result is some(done) { slots.is_filled(done) }

  if ask.preposition is not none { return none }
  clause = try ask.clause_before_adverbial()
  if gaps.complement(clause) is some(at) {
    // Any word may describe something, but "your stay was 5" leaves out what the score was of.
    is_description = answer.all(word => {
      (lexicon.is_content(word.key) and not words.is_figure(word.key))
        or word.key is "and" | "really"
    })

    return if is_description and key_at(answer, 0) != "never" {
      clause.inserting(at, [slots.marker()])
    } else {
      none
    }
  }

  phrase = words.split(try manner_lead_in(answer)) + [slots.marker()]
  is_adjective = answer.all(word => is_descriptive(word.key))
  at = if is_adjective { gaps.description(clause) } else { gaps.adverbial(clause) }
  clause.inserting(at, phrase)
}

fn manner_lead_in(answer: [Word]) -> Str? {
  first = key_at(answer, 0)
  last = key_at(answer, answer.size - 1)
  if lexicon.prepositions.has(first) or first is "online" | "using" { return "" }
  if answer.all(word => is_descriptive(word.key)) { return "" }
  if answer.size == 1 and first == "cash" { return "in" }
  if answer.size == 1 and first == "foot" { return "on" }
  is_means = means.has(last) and answer.size <= 2 and lexicon.is_content(first)
  if is_means or lexicon.is_gerund(first) and verbs.has_form(first, :gerund) { "by" } else { none }
}

fn is_descriptive(key: Str) -> Bool {
  lexicon.adjectives.has(key)
    or lexicon.degrees.has(key)
    or key is "and" | "badly" | "easily" | "poorly" | "quickly" | "really" | "slowly" | "tired"
}

// These are reasons by themselves. Another bare word may be an adjective, as "sick" is.
const causes = set_of("business cost family illness injury price traffic weather work")

pub fn filled_with_reason(ask: Ask, answer: [Word]) -> Clause? {
  claim if result is some(done) { slots.is_filled(done) }

  if ask.preposition is not none { return none }
  clause = try clauses.of_inverted(ask.remainder)
  if clause.rest.is_empty() { return none }
  clause.inserting(clause.rest.size, words.split(try reason_lead_in(answer)) + [slots.marker()])
}

fn reason_lead_in(answer: [Word]) -> Str? {
  first = key_at(answer, 0)
  if answer.size > 1 and first is "because" | "due" | "for" | "since" | "so" | "to" { return "" }
  if answers.is_clause(answer) {
    return if clauses.auxiliary_of(first) is none { "because" } else { none }
  }

  // A longer phrase may be a clause whose verb isn't listed, as in "the car stalled".
  is_noun = (answer.size == 1 and causes.has(first))
    or (answer.size == 2 and (lexicon.articles.has(first) or lexicon.possessives.has(first)))
  if is_noun { "because of" } else { none }
}
