// Which words make a question or an answer negative. The list here is kept apart from the code's.

import fullsentence { Sentence, restate }
import ./helpers { list_of, persons, said }

const plain_negations = list_of("""
  no|not|never|none|nobody|nothing|nowhere|neither|nor|cannot|hardly|scarcely|barely|noone
  """)

const contractions = list_of("""
  ain't|aren't|can't|couldn't|didn't|doesn't|don't|hadn't|hasn't|haven't|isn't|mustn't|shouldn't
  |wasn't|weren't|won't|wouldn't|daren't|mightn't|needn't|oughtn't|shan't
  """)

// Keyboards differ in their apostrophes, and a transcript may leave them out.
const negations = plain_negations
  + list_of("nobody's|nothing’s|nobody'll|none've")
  + ["'", "’", "‘", "ʼ", "´", "`", ""].flat_map(
    mark => contractions.map(word => word.replace("'", mark))
  )

// Each is a question and an answer, with a _ where a word can go.
const places: List<(Text, Text)> = [
  ("Do you _ smoke?", "no"),
  ("Do you _ smoke?", "yes"),
  ("Did you say _?", "no"),
  ("Is it a _-smoking room?", "no"),
  ("Is it red/_?", "yes"),
  ("Are you sure it _ works?", "no"),
  ("What do you want for _ days?", "tea"),
  ("How many rooms do you need if _ come?", "two"),
  ("When did you say _?", "Monday"),
  ("Where do you live _?", "Lima"),
  ("What do you want?", "_ tea"),
  ("What do you want?", "tea, _ milk"),
]

fn said_with(word: Str) -> List<Text> {
  places.flat_map(((question, answer)) => {
    persons.filter_map(
      person => said(question.replace("_", word), answer.replace("_", word), person)
    )
  })
}

test "a negation anywhere makes the pair fall back" {
  word = negations[each(0..negations.size)]
  expect said_with(word) + said_with(word.upper_ascii()) == []
}

// This also shows that it's the negation that makes those pairs fall back.
test "a word that only looks like a negation doesn't" {
  word =
    each("knot", "note", "nomad", "north", "cantor", "hardy", "nothings", "noël", "minor", "ant")
  expect said_with(word).size == places.size * persons.size
}

test "\"without\" isn't a negation" {
  expect said("Did you leave without a bag?", "no") == "You did not leave without a bag."
}

test "\"rarely\" and \"seldom\" aren't negations" {
  adverb = each("rarely", "seldom")
  expect restate("Do you {adverb} smoke?", "no")
    == Sentence { text: "You do not {adverb} smoke.", kind: :denial }
  expect restate("Do you {adverb} smoke?", "yes")
    == Sentence { text: "You {adverb} smoke.", kind: :confirmation }
}

test "a negative answer to an open question falls back wherever a no would say too much" {
  modal = each("can", "could", "may", "might", "must", "shall", "should", "will", "would")
  is_safe = said("{modal} someone come", "no") is not none
  for (question, answer) in [
    ("who {modal} come", "nobody"),
    ("who {modal} come", "no one"),
    ("who {modal} you bring", "nobody"),
    ("what {modal} you bring", "nothing"),
    ("how much {modal} you pay", "nothing"),
    ("how often {modal} you come", "never"),
  ] {
    expect (said(question, answer) is not none) == is_safe
  }

  for subject in list_of("everyone|everybody|every guest|all guests|each guest|anyone") {
    expect said("how often {modal} {subject} come", "never") is none
    expect said("how often {modal} {subject} come", "often") is not none
  }
}
