// A pick of "one" or "1" from a list, and the noun that it may count.

import ./helpers { chose }

const one_two = "one|two"

test "a pick of one makes its noun singular" {
  question = "Do you need one or two beds?"
  expect chose(question, one_two, "one") == "You need one bed."
  expect chose(question, one_two, "One, please", :third(:she)) == "She needs One bed."
  expect chose("Are you staying for 1, 2 or 3 nights?", "1|2|3", "1")
    == "You are staying for 1 night."
  expect chose("Are you checking in one or two bags?", one_two, "one")
    == "You are checking in one bag."
  expect chose("Do you have one or two children?", one_two, "one", :first) == "I have one child."
  expect chose("Can we send you one or two copies?", one_two, "one", :first)
    == "You can send me one copy."
  expect chose("Do you need one or two sets of keys?", one_two, "one")
    == "You need one set of keys."
  expect chose("Do you want to book one or two rooms?", one_two, "one")
    == "You want to book one room."
}

test "it falls back where the words don't show what it counts, or a verb would have to change" {
  question = each(
    "Do you need one or two double rooms?",
    "Are there one or two drivers?",
    "Are one or two guests coming?",
  )
  expect chose(question, one_two, "one") is none
  expect chose("Do you have type 1 or 2 diabetes?", "1|2", "1") is none
}

test "it changes nothing where no plural follows" {
  expect chose("Do you want a one or two bedroom flat?", one_two, "one")
    == "You want a one bedroom flat."
  expect chose("Do you want one or two of the rooms?", one_two, "one")
    == "You want one of the rooms."
  expect chose("Can you come at one or two on Tuesdays?", one_two, "one")
    == "You can come at one on Tuesdays."
  expect chose("Does flight 1 or 2 arrive first?", "1|2", "1") == "Flight 1 arrives first."
}

test "other answers leave the noun as it was asked" {
  question = "Do you need one or two beds?"
  expect chose(question, one_two, "two") == "You need two beds."
  expect chose(question, one_two, "two and one") == "You need two and one beds."
  expect chose(question, one_two, "both", kind: :confirmation) == "You need one and two beds."
  expect chose(question, one_two, each("neither", "no"), kind: :denial)
    == "You do not need one or two beds."
  expect chose("Do you need one or two double rooms?", one_two, "two")
    == "You need two double rooms."
  expect chose("Are there one or two drivers?", one_two, "two") == "There are two drivers."
  expect chose("Do you have type 1 or 2 diabetes?", "1|2", "2") == "You have type 2 diabetes."
  expect chose("Do you have type 1 or type 2 diabetes?", "type 1|type 2", "type 1")
    == "You have type 1 diabetes."
  expect chose("Do you need twenty one or thirty beds?", "twenty one|thirty", "twenty one")
    == "You need twenty one beds."
}

fn one(question: Str) -> Text? { chose(question.replace("_", "1 or 2"), "1|2", "1", :first) }

test one {
  // These only end like plurals.
  "Do you want _ upstairs?"                => "I want 1 upstairs."
  "Do you want _ upstairs rooms?"          => none
  "Do you need _ besides this?"            => "I need 1 besides this."
  "Do you think _ was better?"             => "I think 1 was better."
  "Do you want _ yourselves?"              => "I want 1 myself."
  "Do you want _ Gb/s?"                    => "I want 1 Gb/s."
  "Do you want a _ hour's drive?"          => "I want a 1 hour's drive."
  // These are plurals with marks in them.
  "Do you need _ T-shirts?"                => "I need 1 T-shirt."
  "Do you have _ years' experience?"       => none
  "Do you need _ beds/cots?"               => none
  // These singulars are spelled like small words.
  "Do you own _ mines?"                    => "I own 1 mine."
  "Do you want _ cans with any meal?"      => "I want 1 can with some meal."
  // An adverb is a small word, but a verb isn't.
  "Does flight _ usually have delays?"     => "Flight 1 usually has delays."
  "Does flight _ have delays?"             => none
  // The list is in the subject, though it follows a preposition.
  "Is the room for _ guests available?"    => none
  // A later verb isn't made to agree.
  "Do you have _ bags that need checking?" => "I have 1 bag that need checking."
}

test "an article doesn't hide a pick of one" {
  expect chose("Do you need one or two beds?", one_two, "the one") == "You need the one bed."
  expect chose("Do you need the one or two beds?", "the one|two", each("one", "the one"))
    == "You need the one bed."
}

test "a question that would fall back anyway still does" {
  question = each(
    "Don't you need one or two beds?",
    "Do you need one or two or more beds?",
    "Do you need one or two beds, and do you need a cot?",
    "Can you take one or two bags on any flight?",
  )
  expect chose(question, one_two, each("one", "two")) is none
}

test "a long question doesn't take time for each pair of its words" {
  long = "there ".repeat(10_000)
  expect chose("Do you stay {long}for one or two nights {long}too?", one_two, "one")
    == "You stay {long}for one night {long}too."
}
