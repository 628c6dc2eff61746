// Which answers pick an option, tried on questions that don't list theirs.

import fullsentence { Sentence, restate_choice }
import ./helpers { chose, list_of }

fn wanted(options: Str, answer: Str) -> Text? { chose("What do you want?", options, answer) }

test "only an answer that was offered is read back" {
  question = "When will you arrive?"
  expect chose(question, "Friday|Saturday", "Saturday please") == "You will arrive on Saturday."
  expect chose(question, "Friday|Saturday", "Friday", :first) == "I will arrive on Friday."
  expect chose(question, "Friday|Saturday", each("Sunday", "neither", "both", "yes", "no")) is none
}

test "a yes or a no may be an option" {
  expect chose("Do you smoke?", "Yes|No", "no", kind: :denial) == "You do not smoke."
  expect chose("Do you smoke?", "Yes|No", "Yes, thanks.", kind: :confirmation) == "You smoke."
  expect chose("Do you smoke?", "Yes, please|No thanks", "no", kind: :denial) == "You do not smoke."
  expect chose("Do you smoke?", "Yes|No", each("nope", "y", "neither")) is none
  expect chose("Do you smoke?", "often|rarely", each("no", "yes", "often")) is none
}

test "case, spacing and an article are ignored, and kept as they were said" {
  answer =
    each("green tea", "GREEN Tea", "green  tea", "green\u{a0}tea", "a green tea", "The green tea")
  option = each("green tea", "Green   Tea", "a green tea", "THE green tea", "Green tea.")
  expect wanted("{option}|coffee", answer) == "You want {answer}."
}

test "so is the case of a letter with an accent, and the kind of apostrophe" {
  expect wanted("crème brûlée|tea", "CRÈME BRÛLÉE") == "You want CRÈME BRÛLÉE."
  expect wanted("shepherd's pie|tea", "shepherd’s pie") == "You want shepherd’s pie."
}

test "a closing courtesy and a stop are dropped" {
  courtesy = each("", " please", ", Please", ",thanks", " , thank  you", ". Thanks")
  expect wanted("tea|coffee", "Tea{courtesy}{each("", ".", " .")}") == "You want Tea."
}

test "a courtesy or a stop stays only if it's the option's own" {
  question = "What do you want for lunch?"
  expect chose(question, "plan A|plan B", "plan B.") == "You want plan B for lunch."
  expect chose(question, "Tea, please|Coffee, please", "Tea, please") == "You want Tea for lunch."
  answer = each("5 p.m.", "5 p.m. please", "5 p.m., thanks.")
  expect chose("When do you arrive on Monday?", "9 a.m.|5 p.m.", answer)
    == "You arrive on Monday at 5 p.m."

  // Without options too, an answer with "thanks" in it falls back.
  expect wanted("flowers|a note of thanks", "a note of thanks") is none
}

test "the letter A is an option, and not an article" {
  expect wanted("A|B", "A please") == "You want A."
  expect wanted("A|B", "an A") == "You want an A."
  expect wanted("A level|GCSE", "an A level") == "You want an A level."
  expect wanted("A|B", each("the", "an", "please", ".")) is none
}

test "an answer with a word more or less picks nothing" {
  answer = each(
    "tea",
    "green",
    "greentea",
    "green teas",
    "green-tea",
    "tea green",
    "some green tea",
    "please green tea",
    "green tea now",
    "green tea?",
    "green tea...",
    "green tea,",
    "a the green tea",
  )
  expect wanted("green tea|coffee", answer) is none
}

test "every answer falls back unless there are two options that can be told apart" {
  options = each(
    "tea",
    "tea|",
    "tea|coffee| \u{3000}",
    "tea|Tea",
    "tea|coffee|a  TEA",
    "a tea|the tea",
    "tea|tea.",
    "tea please|tea",
    "tea|juice|Juice",
  )
  expect wanted(options, "tea") is none
  expect restate_choice("What do you want?", [], "tea").kind == :fallback
  expect chose("Do you smoke?", each("no", "no|No", "yes|no|"), "no") is none
}

test "a skip is still a skip, whatever the options" {
  options = list_of(each("tea|coffee", "tea", ""))
  skipped = Sentence { text: "What do you want?", kind: :skipped }
  expect restate_choice(" What do you want? ", options, none) == skipped
  expect restate_choice("What do you want?", options, each("", " \n")) == skipped
}

test "a negative question still falls back" {
  expect chose("Don't you smoke?", "Yes|No", each("yes", "no")) is none
  expect chose("What do you not want?", "tea|coffee", "tea") is none
}

test "different options may be joined by commas or \"and\", in any order" {
  answer = each(
    "salad and soup",
    "soup, salad",
    "Soup,salad",
    "a soup AND the salad",
    "bread, soup and salad",
    "soup, salad, and bread",
    "soup and salad and bread",
  )
  expect wanted("soup|salad|bread", "{answer}{each("", ", please.")}") == "You want {answer}."
}

test "several are only picked if each was offered, and is named once" {
  answer = each(
    "soup and soup",
    "soup, salad and the Soup",
    "soup and bread",
    "bread and soup",
    "soup or salad",
    "soup salad",
    "soup & salad",
    "soup and",
    "and soup",
    "soup and and salad",
    "soup,, salad",
    "soup and, salad",
    "soup. and salad",
    "soup please and salad",
    "soup and please",
  )
  expect wanted("soup|salad|fish", answer) is none
}

test "an option may have \"and\" or a comma in it" {
  options = "fish|fish and chips|chips and peas|salt, pepper"
  answer = each(
    "fish and chips",
    "fish and chips and peas",
    "fish and chips and fish",
    "fish and salt, pepper",
  )
  expect wanted(options, answer) == "You want {answer}."
  expect wanted(options, each("chips", "fish and peas", "fish, chips", "fish and salt")) is none
}

test "the comma of a number doesn't join two options" {
  expect wanted("1|2|500", "1,500") is none
  expect wanted("1|2|500", "1,2") == "You want 1,2."
  expect wanted("1,500|2,000", "1,500 and 2,000") == "You want 1,500 and 2,000."
}
