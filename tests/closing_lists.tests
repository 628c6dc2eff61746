// Questions that begin with a question word and list their options.

import fullsentence { restate }
import ./helpers { chose, persons }

const days = "Friday|Saturday"

test "a list that closes the question is left out" {
  question = each(
    "When will you arrive, Friday or Saturday?",
    "When will you arrive? Friday or Saturday?",
    "When will you arrive: Friday or Saturday?",
    "When will you arrive ,FRIDAY,or  saturday ?",
    "When will you arrive, Friday or Saturday, please?",
    "On which day will you arrive, a Friday or a Saturday?",
  )
  expect chose(question, days, "Saturday please") == "You will arrive on Saturday."
  expect chose(question, days, each("Sunday", "neither", "both", "all", "yes", "no")) is none
}

test "the statement has a full stop if the whole question had a question mark" {
  expect chose("When will you arrive? Friday or Saturday", days, "Friday")
    == "You will arrive on Friday."
  expect chose("When will you arrive? Friday or Saturday.", days, "Friday")
    == "You will arrive on Friday."
  expect chose("when will you arrive: Friday or Saturday", days, "Friday.")
    == "you will arrive on Friday"
}

test "what remains is restated as it is without options" {
  (question, list, options, answer) = each(
    ("How many rooms do you need", "one, two or three", "one|two|three", "one"),
    ("What's your size", "small or large", "small|large", "Large"),
    ("Which do you want", "a single or a double", "single|double", "the double"),
    ("Which is better", "tea or coffee", "tea|coffee", "coffee and tea"),
    ("When do you leave", "9:30 or 5 p.m.", "9:30|5 p.m.", "5 p.m."),
  )
  for person in persons {
    expect chose("{question}, {list}?", options, answer, person)
      == restate("{question}?", answer, person).text
  }
}

test "the list is the asker's, so its \"my sister\" falls back in just the first person" {
  for person in persons {
    plain: Text? = restate("Who will pay?", "my sister", person).text
    expect chose("Who will pay, Ann or my sister?", "Ann|my sister", "my sister", person)
      == if person == :first { none } else { plain }
  }
}

test "the whole question falls back where what remains would without options" {
  expect chose("When will you arrive, pizza or pasta?", "pizza|pasta", "pizza") is none
  expect chose("Which row do you want, M or N?", "M|N", "N") is none
  expect chose("Your day: Friday or Saturday?", days, "Friday") is none
  expect chose("What do you want, milk or no milk?", "milk|no milk", "milk") is none
}

test "a list elsewhere in the question falls back" {
  question = each(
    "When will you arrive Friday or Saturday?",
    "When will you arrive, on Friday or Saturday?",
    "When will you arrive, Friday or Saturday morning?",
    "When will you arrive, Friday or Saturday or later?",
    "When will you arrive, Friday or Saturday? Why?",
    "Which Friday Saturday do you want?",
  )
  expect chose(question, days, "Friday") is none
}

test "so do options that are listed twice, out of order or as parts of words" {
  expect chose("Which Friday Saturday do you want: Friday or Saturday?", days, "Friday") is none
  list = each(
    "Saturday or Friday",
    "Friday and Saturday",
    "Friday or Saturdays",
    "pre-Friday or Saturday",
  )
  expect chose("When will you arrive, {list}?", days, "Friday") is none
}
