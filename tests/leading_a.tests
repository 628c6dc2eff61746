// Options whose leading "a" may be a letter, and not an article that an answer can leave out.

import ./helpers { chose }

const group = "Is your blood group A negative or O negative?"

test "I'm not given a letter that I never said" {
  expect chose(group, "A negative|O negative", each("negative", "the negative"), :first) is none
  expect chose("what is your blood group", "a positive|b positive", "positive", :first) is none
}

test "an answer still picks with its letter, or without an article" {
  expect chose(group, "A negative|O negative", "A negative", :first)
    == "My blood group is A negative."
  expect chose(
    "Would you like a coffee or an iced coffee?",
    "a coffee|an iced coffee",
    "coffee",
    :first,
  ) == "I would like a coffee."
}
