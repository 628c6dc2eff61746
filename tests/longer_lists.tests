// Yes-or-no questions that list more than their options, as when a dish has run out.

import random
import ./helpers { chose, drawn, list_of, persons, said }

const dishes = "Do you want beef, chicken or fish?"

test "I'm not given a dish that I didn't pick" {
  expect chose(dishes, "chicken|fish", each("fish", "both"), :first) is none
  expect chose("Do you want beef, chicken, fish or tofu?", "beef|chicken", "chicken", :first)
    is none
  expect chose("Do you want a steak, a salad or a soup?", "salad|soup", "soup", :first) is none
}

test "a comma inside the list, or before a closing \"please\", doesn't count" {
  expect chose(dishes, "beef|chicken|fish", "fish", :first) == "I want fish."
  expect chose("Do you want tea or coffee, please?", "tea|coffee", "tea", :first) == "I want tea."
}

const menu = list_of("steak|salad|soup|omelette|fish pie")
const questions = list_of("""
  Do you want _?|did you order _|Would you like _ today?|Can we bring you _, please?
  |Is there _ please?
  """)

test "a sentence names no dish that I didn't pick, wherever the options stand in the list" (
  seed: u32,
) {
  var rng = random.new(seed)
  for pattern in questions {
    var listed = copy menu
    rng.shuffle(edit listed)
    listed.truncate(2 + rng.below(4))
    var list = ""
    for at, dish in listed {
      if at > 0 {
        list += [", ", ", ", ",", " , ", " or ", ", or "][rng.below(6)]
      }

      list += ["", "a ", "the "][rng.below(3)] + dish
    }

    start = rng.below(listed.size - 1)
    options = listed[start..start + 2 + rng.below(listed.size - start - 1)]
    question = pattern.replace("_", list)
    person = drawn(edit rng, persons)
    pick = drawn(edit rng, options)
    offered = options.join("|")

    told = chose(question, offered, pick, person)
    expect (told is not none) == (options.size == listed.size)
    if told is some(text) { expect menu.filter(dish => text.contains(dish)) == [pick] }
    if options.size < listed.size {
      for answer in list_of("both|all|{options.join(" and ")}") {
        expect chose(question, offered, answer, person) is none
      }
    }

    expect chose(question, offered, "none", person, :denial) == said(question, "no", person)
  }
}

test "any comma next to the list counts, whatever articles stand between" {
  asked = each(
    "beef, A salad or soup",
    "beef, the A salad or soup",
    "salad or soup A, beef",
    "salad or soup, sir",
    "salad or soup, please, sir",
  )
  expect chose("Do you want {asked}?", "salad|soup", each("soup", "both")) is none
  expect chose("Do you want salad or soup for lunch, sir?", "salad|soup", "soup")
    == "You want soup for lunch, sir."
}
