// Picks that speak of me or the asker, to a question that begins with a question word.

import random
import ./helpers { chose, list_of, persons, said }

test "in the first person, my pick isn't read back as the other party's" {
  (question, options, answer) = each(
    ("Who was at fault, your driver or our driver?", "your driver|our driver", "our driver"),
    ("Where should I send it, your office or my office?", "your office|my office", "my office"),
    ("Where should we send it?", "your office|our office", "your office"),
  )
  expect chose(question, options, answer, :first) is none
}

test "a pick is still read back where it's clear whose it is" {
  question = "Where should we send it, your office or the depot?"
  options = "your office|the depot"
  expect chose(question, options, "the depot", :first) == "You should send it to the depot."
  expect chose(question, options, "your office") == `We should send it to "your office".`
  expect chose("Who is your contact?", "my sister|my brother", "my sister", :first)
    == "My contact is my sister."
  expect chose("Where do you live, the US or Canada?", "the US|Canada", "the US", :first)
    == "I live in the US."
}

// In the asker's words, these are for one of us, and in mine they'd be for the other.
const for_either = list_of("""
  you|yours|yourself|yourselves|your son|YOUR niece|we two|us|ours|ourselves|our staff|Ann/you
  |my/our agent|a friend of yours
  """)

// Options that the question doesn't list may be in my words.
const for_me = list_of("I|me|mine|myself|my sister|MY aunt|a friend of mine")
const for_neither = list_of("Bo|his son|them|the US|type I|a coal mine|us citizens|me@example.com")

test "a pick is never read back where it could be taken for the other party's" (seed: u32) {
  var rng = random.new(seed)
  for _ in 0..20 {
    var options = for_either + for_me + for_neither
    rng.shuffle(edit options)
    options.truncate(2 + rng.below(3))

    // These two can't be told apart.
    if options.has("us") and options.has("the US") { continue }
    named = copy options[..1 + rng.below(2)]
    answer = named.join(" and ")
    rng.shuffle(edit options)
    opening = list_of("Who did you call|Who is it for|Who should we pay")[rng.below(3)]
    closed = "{opening}{list_of(",|:|?")[rng.below(3)]} {options.join(" or ")}?"

    // A "US" is in doubt where an option that's picked is spelled "us".
    has_either = named.any(option => for_either.has(option))
      or (named.has("the US") and named.has("us citizens"))
    has_me = named.any(option => for_me.has(option))
    for person in persons {
      plain = said("{opening}?", answer, person)
      expect chose(closed, options.join("|"), answer, person)
        == if person == :first and (has_either or has_me) { none } else { plain }
      expect chose("{opening}?", options.join("|"), answer, person)
        == if person == :first and has_either { none } else { plain }
    }
  }
}

test "a closing list tells the asker from the country as a yes-or-no question's list does" {
  (list, options) = each(
    ("Bo or us", "Bo|US"),
    ("Bo or US", "Bo|us"),
    ("Bo or the US", "Bo|US"),
    ("Bo or the us", "Bo|the us"),
  )
  answer = each("us", "US", "the US")
  for (yes_or_no, open) in [
    ("Did you call", "Who did you call,"),
    ("DID YOU CALL", "WHO DID YOU CALL,"),
  ] {
    expect (chose("{open} {list}?", options, answer, :first) is none)
      == (chose("{yes_or_no} {list}?", options, answer, :first) is none)
  }
}

test "where the options aren't listed, \"US\" is the asker only if its option is spelled \"us\"" {
  expect chose("Who is it for?", "Bo|us", "US", :first) is none
  expect chose("Who is it for?", "Bo|US", "US", :first) == "It is for US."
}

test "the \"you\" of a \"thank you\" is no party" {
  question = each("What do you want?", "What do you want, tea or coffee?")
  expect chose(question, "tea|coffee", "tea, thank you", :first) == "I want tea."
  expect chose("Do you smoke?", "Yes|No, thank you", "No, thank you", :first, :denial)
    == "I do not smoke."
}
