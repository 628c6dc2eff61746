// Tries the rules for a choice against a slow model, and on questions that are made from parts.

import fullsentence { Person, restate, restate_choice }
import random
import ./helpers { chose, drawn, finished_form, list_of, persons, said }

// The model's words are in lower case, and a comma or a stop is a word.
fn without_article(words: [Text]) -> [Text] {
  if words is ["a" | "an" | "the", _, ..] { words[1..] } else { words }
}

fn words_of(text: Str) -> List<Text> { text.words().map(word => Text(word)) }

// Tries every way to cut an answer into different options.
fn is_offered(answer: [Text], options: [Text]) -> Bool {
  for option in options {
    others = options.filter(other => other != option)
    for size in 1..=answer.size {
      if without_article(answer[..size]) != without_article(words_of(option)) { continue }
      rest = answer[size..]
      if rest.is_empty() { return true }
      if rest is ["," | "and", ..] and is_offered(rest[1..], others) { return true }
      if rest is [",", "and", ..] and is_offered(rest[2..], others) { return true }
    }
  }

  false
}

// The nth sequence of a vocabulary's words, with the shorter ones first.
fn nth_phrase(vocabulary: [Text], n: Int) -> List<Text> {
  var phrase = List<Text>(), left = n
  while left > 0 {
    phrase.push(vocabulary[(left - 1) % vocabulary.size])
    left = (left - 1) / vocabulary.size
  }

  phrase
}

test "of all answers of up to five words, just those that were offered are read back" {
  options = list_of("a pie|fish|fish and chips|chips and pie")
  vocabulary = list_of("pie|fish|chips|and|,|the|or")
  question = each("Do you want a pie, fish, fish and chips or chips and pie?", "What do you want?")
  for n in 1..=19_607 {
    phrase = nth_phrase(vocabulary, n)
    answer = phrase.join(" ")
    sentence = restate_choice(question, options, answer)
    expect sentence.kind == if is_offered(phrase, options) { :statement } else { :fallback }
    expect sentence.text.contains(answer)
  }
}

// No option has another in it, or is in one of the questions.
const menu = list_of("milk|green tea|coffee|fish and chips|Earl Grey|crème brûlée|2 eggs|jam")

const questions = list_of("""
  Would you like _?|Do you want _ with your lunch?|did you order _|Have you ever had any _?
  |Does your son want _ today?|Can we bring you _, please?|Is there _ in your room?|Must you have _?
  |Is your order _?|Can you take any _?|Do you know his _?|Are you allergic to _?|Do you still buy _?
  """)

fn some_of(edit rng: random.Rng, items: [Text], least: Int) -> List<Text> {
  var all = copy items
  rng.shuffle(edit all)
  all.truncate(least + rng.below(items.size - least + 1))
  all
}

// Each link is a comma or the conjunction, and the last has the conjunction.
fn listed(edit rng: random.Rng, items: [Text], conjunction: Str) -> Text {
  links: List<Text> = [" {conjunction} ", ", {conjunction} ", ", "]
  var text = ""
  for at, item in items {
    if at > 0 {
      text.add(links[rng.below(if at == items.size - 1 { 2 } else { 3 })])
    }

    text.add(item)
  }

  text
}

test "a statement has just the options that were named, and is worded as a yes" (seed: u32) {
  var rng = random.new(seed)
  for pattern in questions {
    options = some_of(edit rng, menu, 2)
    named = some_of(edit rng, options, 1)
    question = pattern.replace("_", listed(edit rng, options, "or"))
    as_offered = listed(edit rng, named, "and")
    wording = if rng.below(2) == 0 { as_offered } else { as_offered.upper_ascii() }
    answer = wording + ["", ".", " please", ", thank you."][rng.below(4)]
    person = drawn(edit rng, persons)

    told = chose(question, options.join("|"), answer, person)
    expect told == said(pattern.replace("_", wording), "yes", person)
    text = told else continue
    expect text.contains(wording)
    for option in menu {
      expect text.lower_ascii().contains(option.lower_ascii()) == named.has(option)
    }
  }
}

test "an answer with anything that wasn't offered falls back" (seed: u32) {
  var rng = random.new(seed)
  for pattern in questions + list_of("What do you want, _?|What do you want?") {
    options = some_of(edit rng, menu[1..], 2)
    var named = some_of(edit rng, options, 0)
    named.insert(
      rng.below(named.size + 1),
      ["milk", "tea", "fish", "3 eggs", "jam tart"][rng.below(5)],
    )
    question = pattern.replace("_", listed(edit rng, options, "or"))
    expect chose(question, options.join("|"), listed(edit rng, named, "and")) is none
  }
}

test "\"all\" is a yes to every option, and \"none\" is a no" (seed: u32) {
  var rng = random.new(seed)
  for pattern in questions {
    options = some_of(edit rng, menu, 2)
    list = listed(edit rng, options, "or")
    question = pattern.replace("_", list)
    person = drawn(edit rng, persons)
    expect chose(question, options.join("|"), "all", person, :confirmation)
      == said(pattern.replace("_", list.replace(" or ", " and ")), "yes", person)
    expect chose(question, options.join("|"), "none", person, :denial)
      == said(question, "no", person)
  }
}

test "a finished choice is the plain one, with a capital and a stop" (seed: u32) {
  var rng = random.new(seed)
  for pattern in questions + list_of("Is _ better?|What do you want, _?|What is best?") {
    options = some_of(edit rng, menu, 2)
    lower = pattern.lower_ascii().replace("_", listed(edit rng, options, "or"))
    question = lower.trim_suffix("?")
    person = drawn(edit rng, persons)
    several = listed(edit rng, some_of(edit rng, options, 1), "and")
    for answer in list_of("{options[0]}|{several}|both|all|none|no|yes|water|") {
      expect restate_choice(question, options, answer, person, is_finished: true)
        == finished_form(restate_choice(question, options, answer, person), answer)
    }
  }
}

test "any texts at all get a sentence" (
  start: Text,
  a: Text,
  b: Text,
  answer: Text,
  person: Person,
) {
  for question in [
    start,
    "Do you want {a} or {b}?",
    "What {start}, {a} or {b}",
    "Is {a} or {b} {start}",
  ] {
    for given in [answer, a, "{b} and {a} please", "both", "neither"] {
      sentence = restate_choice(question, [a, b], given, person)
      expect (sentence.kind == :skipped) == (restate(question, given).kind == :skipped)
    }
  }
}

test "a long list, option or answer doesn't take time for each pair of its words" {
  options = List.filled_by(10_000, n => "dish {n}")
  every_dish = options.reversed().join(", ")
  question = "Do you want {options.join(" or ")}?"
  expect restate_choice(question, options, every_dish).text == "You want {every_dish}."
  expect restate_choice(question, options, "all").text == "You want {options.join(" and ")}."
  expect restate_choice(question, options, "none").kind == :denial

  long = "jam and ".repeat(10_000) + "tea"
  expect chose("Do you want {long} or jam?", "{long}|jam", long) == "You want {long}."
  expect chose("Do you want tea or jam?", "tea|jam", long) is none
  expect chose("Do you want {"tea, ".repeat(10_000)}jam?", "tea|cake", "tea") is none
}
