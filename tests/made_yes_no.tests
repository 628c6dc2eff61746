// Word order, tense and person in yes-or-no questions, for every combination of known parts.

import ./helpers { list_of, said }
import ./parts { Predicate, mistakes, tenses }

fn predicate(verb: Str, rest: Str) -> Predicate { Predicate { verb, asked: rest, told: rest } }

const predicates: List<Predicate> = [
  predicate("swim swims swam swum swimming", ""),
  predicate("travel travels traveled traveled traveling", "to Lima on Monday"),
  predicate("sell sells sold sold selling", "your car"),
  predicate("teach teaches taught taught teaching", "our staff"),
  predicate("study studies studied studied studying", "with us"),
  predicate("write writes wrote written writing", "to you"),
  predicate("take takes took taken taking", "yours"),
  predicate("have has had had having", "breakfast"),
  predicate("do does did done doing", "the work"),
  predicate("submit submits submitted submitted submitting", "the form if it helps"),
  predicate("pay pays paid paid paying", "by card"),
  predicate("check checks checked checked checking", "in"),
  predicate("like likes liked liked liking", "school work"),
  predicate("like likes liked liked liking", "a wake-up call"),
]

test "a yes or a no keeps the subject, the tense and the rest" {
  tense = tenses[each(0..tenses.size)]
  for said_of in predicates {
    expect mistakes("", tense.asked, tense.told, said_of, "yes") == []
    expect mistakes("", tense.asked, tense.denied, said_of, "no") == []
  }
}

test "a measure goes with its adjective, and not with the subject" {
  hedge = each("", "over", "under", "at least", "more than", "about")
  for measure in list_of("""
    18 years old|one year old|twenty one years old|6 feet tall|two hours late|20 weeks pregnant
    """) {
    said_of = predicate("", "{hedge} {measure}".trim())
    for forms in ["am/is/are", "was/was/were"] {
      expect mistakes("", "{forms} _", forms, said_of, "yes") == []
      expect mistakes("", "{forms} _", "{forms} not", said_of, "no") == []
    }
  }
}

test "a number that's a part of the subject stays there" {
  subject = each("the stay of two weeks", "room 12", "flight 123", "the number 12 bus")
  adjective = each("free", "long", "late")
  expect said("was {subject} {adjective}", "no") == "{subject} was not {adjective}"
  expect said("was a stay of two weeks {adjective}", "yes") == "a stay of two weeks was {adjective}"
  expect said("was a stay of two weeks {adjective}", "no") is none
}
