// A finished sentence has a capital and a full stop, however its question was written.

import fullsentence { Kind, Person, Sentence, restate, restate_choice }
import ./helpers { list_of }

fn finished(question: Str, answer: Str?, person: Person = :second) -> (Kind, Text) {
  sentence = restate(question, answer, person, is_finished: true)
  (sentence.kind, sentence.text)
}

fn finished_choice(
  question: Str,
  options: Str,
  answer: Str?,
  person: Person = :second,
) -> (Kind, Text) {
  sentence = restate_choice(question, list_of(options), answer, person, is_finished: true)
  (sentence.kind, sentence.text)
}

test "a sentence is finished whether or not its question was" {
  question = each("how", "How") + " many rooms do you need" + each("", "?")
  expect restate(question, "three", is_finished: true)
    == Sentence { text: "You need three rooms.", kind: :statement }
}

test "a sentence isn't finished unless the caller asks" {
  expect restate("how many rooms do you need", "three").text == "you need three rooms"
  expect restate("How many rooms do you need", "three").text == "You need three rooms"
  expect restate("how many rooms do you need?", "three").text == "you need three rooms."
  expect restate_choice("would you like tea or coffee", ["tea", "coffee"], "tea").text
    == "you would like tea"
}

test "a yes or a no is finished, in any person" {
  expect finished("do you smoke", "no") == (:denial, "You do not smoke.")
  expect finished("did you bring your passport", "no", :first)
    == (:denial, "I did not bring my passport.")
  expect finished("do you have any pets", "yes", :third(:she))
    == (:confirmation, "She has some pets.")
  expect finished("is breakfast included", "no") == (:denial, "Breakfast is not included.")
}

test "the stop comes after a quotation, and not after another stop or an exclamation mark" {
  expect finished("what time do you arrive", "5 p.m.") == (:statement, "You arrive at 5 p.m.")
  expect finished("how was your stay", "great!") == (:statement, "Your stay was great!")
  expect finished("who is your contact", "my sister")
    == (:statement, `Your contact is "my sister".`)
  expect finished("who is your contact", "my sister!")
    == (:statement, `Your contact is "my sister!"`)
  expect finished("where do you live", "Lima.", :third(:they)) == (:statement, "They live in Lima.")
  expect finished("do you live on Main St.", "yes") == (:confirmation, "You live on Main St.")
}

test "a sentence that can't take a capital just gets its stop" {
  expect finished("how many people are staying", "2") == (:statement, "2 people are staying.")
  expect finished("who is coming", "my sister") == (:statement, `"my sister" is coming.`)
  expect finished("is eBay your employer", "yes") == (:confirmation, "eBay is your employer.")
  expect finished("are éclairs included", "no") == (:denial, "éclairs are not included.")
}

test "an answer that begins a finished sentence keeps its letters" {
  expect finished("how many people are staying", "two") == (:statement, "two people are staying.")
  expect finished("who gets the receipt", "ann@example.com")
    == (:statement, "ann@example.com gets the receipt.")
  expect finished("who is coming", "de Souza") == (:statement, "de Souza is coming.")
  expect finished_choice("is a single or a double better", "single|double", "a double")
    == (:statement, "a double is better.")
}

test "the question's own word gets a capital, even where it's spelled like the answer" {
  expect finished("which room has a view", "12") == (:statement, "Room 12 has a view.")
  expect finished("what is your initial", "yo") == (:statement, "Your initial is yo.")
  expect finished("what is the code", "the code") == (:statement, "The code is the code.")
  expect finished_choice("is a single or a double better", "single|double", "double")
    == (:statement, "A double is better.")
}

test "a listed choice is finished" {
  (question, options) = ("would you like tea or coffee", "tea|coffee")
  expect finished_choice(question, options, "coffee, please")
    == (:statement, "You would like coffee.")
  expect finished_choice(question, options, "both")
    == (:confirmation, "You would like tea and coffee.")
  expect finished_choice(question, options, "neither")
    == (:denial, "You would not like tea or coffee.")
  expect finished_choice(question, options, "tea", :third(:he))
    == (:statement, "He would like tea.")
  expect finished_choice("do you need one or two beds", "one|two", "one")
    == (:statement, "You need one bed.")
}

test "so is a choice whose list closes its question, or isn't in it" {
  question = "when will you arrive" + each(", Friday or Saturday", "? Friday or Saturday", "")
  expect finished_choice(question, "Friday|Saturday", "Friday")
    == (:statement, "You will arrive on Friday.")
  expect finished_choice("do you smoke", "yes|no", "yes") == (:confirmation, "You smoke.")
  expect finished_choice("do you smoke", "yes|no", "no") == (:denial, "You do not smoke.")
}

test "nothing is added to a fallback or a skipped question" {
  expect finished("don't you smoke", "no") == (:fallback, "don't you smoke no")
  expect finished("do you smoke", none) == (:skipped, "do you smoke")

  question = "would you like tea or coffee"
  expect finished_choice(question, "tea|coffee", "water") == (:fallback, "{question} water")
  expect finished_choice(question, "tea|coffee", " ") == (:skipped, question)
}

test "nor to an answer that falls back because its sentence would mislead" {
  for (question, answer) in [
    ("are you free from any disease", "yes"),
    ("has a parent had cancer", "no"),
  ] {
    expect finished(question, answer, :first) == (:fallback, "{question} {answer}")
  }

  for (question, options, answer) in [
    ("what is your blood group", "A negative|O negative", "negative"),
    ("do you want beef, chicken or fish", "chicken|fish", "fish"),
  ] {
    expect finished_choice(question, options, answer, :first) == (:fallback, "{question} {answer}")
  }
}

test "a pick of the asker's \"our\" falls back in the first person, and is quoted in the second" {
  question = "who was at fault, your driver or our driver"
  options = "your driver|our driver"
  expect finished_choice(question, options, "our driver", :first)
    == (:fallback, "{question} our driver")
  expect finished_choice(question, options, "our driver")
    == (:statement, `"our driver" was at fault.`)
}
