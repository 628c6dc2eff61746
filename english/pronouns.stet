// The pronouns of each party, and who a party becomes in each person. In a question, "you" is
// whoever answers, and "I" or "we" is whoever asks.

import unicode
import ../terms
import ./clauses { Agreement }
import ./words { Word }

pub type Pronoun = they | he | she
pub type Person = first | second | third(Pronoun)

pub type Role = subject | object | possessive | standalone | reflexive

pub table Party | subject: Str | object: Str | possessive: Str | standalone: Str | reflexive: Str {
  i             | "I"          | "me"        | "my"            | "mine"          | "myself"
  we            | "we"         | "us"        | "our"           | "ours"          | "ourselves"
  you           | "you"        | "you"       | "your"          | "yours"         | "yourself"
  they          | "they"       | "them"      | "their"         | "theirs"        | "themselves"
  he            | "he"         | "him"       | "his"           | "his"           | "himself"
  she           | "she"        | "her"       | "her"           | "hers"          | "herself"
}

pub table agreement_with(party: Party) -> Agreement {
  :i                   => :first_singular
  :he or :she          => :third_singular
  :we or :you or :they => :plural
}

pub fn Party.form(self, role: Role) -> Str {
  claim terms.negations_in(result) == 0
  claim if role == :subject { terms.negations_in(result + "'d") == 0 }

  proof pronouns_are_positive()
  match role {
    :subject => @subject
    :object => @object
    :possessive => @possessive
    :standalone => @standalone
    :reflexive => @reflexive
  }
}

proof fn pronouns_are_positive() {
  claim ["I", "me", "my", "mine", "myself", "I'd"].all(form => terms.negations_in(form) == 0)
  claim ["we", "us", "our", "ours", "ourselves", "we'd"].all(form => terms.negations_in(form) == 0)
  claim ["you", "your", "yours", "yourself", "you'd"].all(form => terms.negations_in(form) == 0)
  claim ["they", "them", "their", "theirs", "themselves", "they'd"].all(
    form => terms.negations_in(form) == 0
  )
  claim ["he", "him", "his", "himself", "he'd"].all(form => terms.negations_in(form) == 0)
  claim ["she", "her", "hers", "herself", "she'd"].all(form => terms.negations_in(form) == 0)
}

// The role is none for "you", whose spelling doesn't show it.
pub table mention_in(key: Str) -> (Party, Role?)? {
  "you"                      => (:you, none)
  "your"                     => (:you, :possessive)
  "yours"                    => (:you, :standalone)
  "yourself" or "yourselves" => (:you, :reflexive)
  "i"                        => (:i, :subject)
  "me"                       => (:i, :object)
  "my"                       => (:i, :possessive)
  "mine"                     => (:i, :standalone)
  "myself"                   => (:i, :reflexive)
  "we"                       => (:we, :subject)
  "us"                       => (:we, :object)
  "our"                      => (:we, :possessive)
  "ours"                     => (:we, :standalone)
  "ourselves"                => (:we, :reflexive)
  else                       => none
}

// Who a party becomes, or none if it stays as it is.
pub table retold_as(party: Party, person: Person) -> Party? {
  :you      | :first        => :i
  :i or :we | :first        => :you
  :you      | :third(:they) => :they
  :you      | :third(:he)   => :he
  :you      | :third(:she)  => :she
  _         | _             => none
}

// Whom a word speaks of, even if it has marks in it, as "you/your" and "(my" do.
pub fn parties_in(word: Word) -> List<Party> {
  key = unicode.trim_where(word.key, c => not words.is_letter_or_digit(c))

  // An address speaks of no one, even if it's "example.com/me".
  if key.has('.') or key.has('@') { return [] }
  key.split_in(word_joiners).filter_map(part => mention_in(part.cut('\'').0)?.0)
}

const word_joiners = ascii_set("/,;&+()!")
