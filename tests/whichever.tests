// Questions whose "any" may mean "whichever", so that a no only rules out some.

import fullsentence { Sentence, restate }
import random
import ./helpers { drawn, list_of, persons, random_question, said, told_with }

test "an \"any\" that may mean \"whichever\" isn't read back as \"some\" or as none" {
  expect said("Do you accept any card?", "yes") is none
  expect said("Can you work any shift?", "no") is none
  expect said("Are you able to work any shift?", each("yes", "no")) is none
  expect said("Can we call you at any time?", "no") is none
  expect restate("Is any time OK?", "no")
    == Sentence { text: "Is any time OK? no", kind: :fallback }
}

test "any other \"any\" is still read back, and so is a yes that keeps its word" {
  expect restate("Do you have any rooms available?", "no")
    == Sentence { text: "You do not have any rooms available.", kind: :denial }
  expect restate("Will you need any help?", "no")
    == Sentence { text: "You will not need any help.", kind: :denial }
  expect restate("Can you start anytime?", "yes")
    == Sentence { text: "You can start anytime.", kind: :confirmation }
}

// A yes turns each of the first into "some" where it asks whether there's some. It keeps the rest.
const changing = list_of("any room|any of them|anyone|anybody|anything|anywhere|ANY room")
const unchanging = list_of("anytime|anyone's room|any/all")

// Each has a _ where one of those can go.
const offers = list_of("""
  can you take _|could you take _|may we take _|CAN you take _|do you think you can take _
  |are you able to take _|are you willing to take _|are you able/willing to take _
  |would you be happy with _|are you available for _|does the available car take _
  |do you accept _|is it a shop that accepts _|have you accepted _|are you accepting _
  |did you accept the offer of a room with a view from _ today
  |is _ OK|is _ ok|is _ O.K.|is _ okay|was _ fine|is _ acceptable|is _ OK, please
  """)

// Expects this phrase to be read back just as a plain noun would be, in every person.
fn expect_kept(pattern: Str, phrase: Str, answer: Str) {
  for person in persons {
    expect said(pattern.replace("_", phrase), answer, person)
      == told_with(pattern, phrase, answer, person)
  }
}

test "where \"any\" may mean \"whichever\", a no falls back, and a yes keeps it or falls back" {
  pattern = offers[each(0..offers.size)]
  for person in persons {
    for phrase in changing + unchanging {
      expect said(pattern.replace("_", phrase), "no", person) is none
    }

    for phrase in changing {
      expect said(pattern.replace("_", phrase), "yes", person) is none
    }
  }

  for phrase in unchanging { expect_kept(pattern, phrase, "yes") }

  // These only look like those words.
  for phrase in list_of("anya|canyon|company") { expect_kept(pattern, phrase, each("yes", "no")) }
}

test "a yes only falls back if it's that \"any\" which would change" {
  opener = each("without", "before", "if you see")
  for phrase in changing {
    expect_kept("are you able to leave {opener} _", phrase, "yes")
    expect said("are you able to leave {opener} {phrase}", "no") is none
    expect said("do you have any cars available {opener} {phrase}", "yes")
      == "you have some cars available {opener} {phrase}"
  }
}

test "elsewhere, \"any\" asks whether there's some" {
  pattern = each(
    "do you need _",
    "do you have _ available",
    "did you find _ you can use",
    "have you made _ happy",
    "are you unhappy with _",
    "is it acceptable to bring _",
    "is there _ that is OK",
    "did you find _ fine",
  )
  for (any_form, some_form) in [("any guest", "some guest"), ("anyone", "someone")] {
    expect_kept(pattern, any_form, "no")
    expect said(pattern.replace("_", any_form), "yes") == told_with(pattern, some_form, "yes")
  }

  expect said("Is any room available?", "no") == "No room is available."
  expect said("Is any room OK for you?", "no") == "No room is OK for you."
}

const openings = list_of("can|could|may|will|would|must|do|does|did|is|are|have")
const subjects = list_of("you|you|you|we|there|the happy guest|any guest|anyone|anything|anytime")
const vocabulary = list_of("""
  any|any|anyone|anybody|anything|anywhere|anytime|can|may|able|willing|happy|available|accept
  |accepted|OK|fine|acceptable|be|to|work|take|room|shift|at all|yet|ever|if|without|that|for|,
  """)

// A slow model that finds each "any" which may mean "whichever", from a question's words alone. Its
// subject follows its first word.
fn choices_left_open(question: [Text]) -> List<Text> {
  var found = List<Text>(), is_offered = false
  is_verdict = question[question.size - 1] is "OK" | "fine" | "acceptable"
  for at, word in question {
    if word.starts_with("any") and (is_offered or (at == 1 and is_verdict)) { found.push(word) }
    if word is "can" | "could" | "may" | "able" | "willing" | "happy" | "available"
        or word is "accept" | "accepted" {
      is_offered = true
    }
  }

  found
}

test "a yes or a no to such a question never says more or less, whatever its shape" (seed: u32) {
  var rng = random.new(seed)
  for _ in 0..100 {
    question = random_question(edit rng, [openings, subjects], vocabulary, least: 1, most: 5)
    left_open = choices_left_open(question.words().map(word => Text(word)))
    if left_open.is_empty() { continue }
    person = drawn(edit rng, persons)
    expect said(question, "no", person) is none
    text = said(question, "yes", person) else continue
    kept = text.split_in(ascii_set(" ,"))
    for word in left_open {
      expect kept.count(other => other == word) >= left_open.count(other => other == word)
    }
  }
}
