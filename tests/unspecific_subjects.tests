// A no to a question about "a parent" or "one of your parents", which is said of them all.

import random
import ./helpers { chose, drawn, list_of, persons, random_question, said, told_with }

test "a no isn't read back as if it were about just one" {
  for question in list_of("""
    Has one of your parents had cancer?|Have two of your relatives had cancer?
    |Have 2 drivers had an accident?|Does a family member have diabetes?
    """) {
    expect said(question, "no", :first) is none
  }

  expect chose("Does a parent smoke or drink?", "smoke|drink", "neither", :first) is none
}

test "a yes is still read back, and so is a no that's said of them all" {
  expect said("Is an interpreter needed?", "no", :first) == "An interpreter is not needed."
  expect said("Is there a lift?", "no", :first) == "There is not a lift."
  expect said("Is anyone injured?", "no", :first) == "No one is injured."
  expect said("Does a family member have diabetes?", "yes", :first)
    == "A family member has diabetes."
}

const with_article = list_of("a guest|an adult|A guest|AN adult|a few guests|a dozen guests")
const with_number = list_of("""
  one guest|One of the guests|two guests|twenty-one guests|twenty one guests|2 guests|1,500 guests
  |2.5 guests|2-3 guests|2+ guests|50% of the guests|two-thirds of the guests|one/both of the guests
  """)

// These only look like an article or a number, or have one later.
const definite = list_of("the two guests|guest 2|one-way travel|2nd class|24-hour care|Ann")

// Each has a _ for its subject.
const patterns = list_of("""
  has _ paid|had _ ever paid|did _ arrive|will _ arrive|can _ arrive|must _ arrive|was _ ready
  |was _ needed today|has _ needed help
  """)

const needs = list_of("was _ needed|was _ required?|will _ be REQUIRED|was _ needed, please")

test "a no falls back where the subject begins with an article or a number, and a yes doesn't" {
  person = persons[each(0..persons.size)]
  for pattern in patterns + needs {
    for subject in with_article + with_number + definite {
      question = pattern.replace("_", subject)
      is_told = definite.has(subject) or (with_article.has(subject) and needs.has(pattern))
      for answer in ["yes", "no"] {
        told = told_with(pattern, subject, answer, person)
        expect said(question, answer, person)
          == if is_told or answer == "yes" { some(told) } else { none }
      }
    }
  }
}

const openings = list_of("can|will|must|do|does|did|is|are|has|have")
const vocabulary = list_of("""
  smoke or drink|smoke or drink|ever|still|be|been|have|had|any|some|ill|needed|required|of|you|if
  """)

test "no denial is said of just some, whatever the question's shape" (seed: u32) {
  var rng = random.new(seed)
  subjects = with_article + with_number
  for _ in 0..100 {
    subject = drawn(edit rng, subjects)
    question = random_question(edit rng, [openings, [subject]], vocabulary, least: 1, most: 4)
    is_need = question.ends_with("needed") or question.ends_with("required")
    if is_need and with_article.has(subject) { continue }
    person = drawn(edit rng, persons)
    expect said(question, "no", person) is none
    for answer in ["no", "neither", "none"] {
      expect chose(question, "smoke|drink", answer, person) is none
      expect chose(question, "yes|no", answer, person) is none
    }
  }
}
