// "Both", "all", "neither", "none" and a no, to a yes-or-no question that lists its options.

import ./helpers { chose, persons, said }

const drinks = "Would you like green tea or coffee?"

test "\"both\" or \"all\" is a confirmation, with \"and\" for \"or\"" {
  answer = each("Both", "both, please.", " BOTH thank you", "all", "All thanks!")
  expect chose(drinks, "green tea|coffee", answer, kind: :confirmation)
    == "You would like green tea and coffee."
}

test "an exclamation mark may follow \"both\", but not a pick" {
  question = "Do you want tea or coffee?"
  expect chose(question, "tea|coffee", "both!", kind: :confirmation) == "You want tea and coffee."
  expect chose(question, "tea|coffee", "tea!") is none
}

test "\"both\" needs exactly two options" {
  question = "Would you like soup, salad or fish and chips?"
  options = "soup|salad|fish and chips"
  expect chose(question, options, "Both") is none
  expect chose(question, options, "all", kind: :confirmation)
    == "You would like soup, salad and fish and chips."
}

test "only the list's own \"or\" changes" {
  (asked, options, told) = each(
    ("a bed OR a cot or an armchair", "bed|cot|armchair", "a bed and a cot and an armchair"),
    ("tea, or coffee with milk or cream", "tea|coffee", "tea, and coffee with milk or cream"),
    ("one or two days or a week", "one or two days|a week", "one or two days and a week"),
    ("pork or corn", "pork|corn", "pork and corn"),
  )
  expect chose("Do you want {asked}?", options, "all", kind: :confirmation) == "You want {told}."
}

test "\"both\" is worded as a yes would be, and falls back where that would" {
  expect chose("Do you have any cats or dogs?", "cats|dogs", "both", :third(:she), :confirmation)
    == "She does have some cats and dogs."
  expect chose("Did you drive or fly?", "drive|fly", "both", kind: :confirmation)
    == "You did drive and fly."
  expect chose("Is it for you or your child?", "you|your child", "both", :second, :confirmation)
    == "It is for you and your child."
  expect chose("Can you take any cats or dogs?", "cats|dogs", "both") is none
  expect chose("DO YOU WANT US TO CALL OR WRITE?", "call|write", "both", :first) is none
  expect chose("Do you want tea or coffee or juice?", "tea|coffee", "both") is none
}

test "a no, \"neither\" or \"none\" gives what a no gives without options" {
  answer = each("no", "Nope.", "n", "neither, thanks", "NEITHER", "None thank you.")
  expect chose(drinks, "green tea|coffee", answer, kind: :denial)
    == "You would not like green tea or coffee."
  question = each(
    "Have you ever had cats or dogs?",
    "Must you bring cats or dogs?",
    "Can you take any cats or dogs?",
    "Is there room for cats or dogs?",
    "does anyone keep cats or dogs",
  )
  for person in persons {
    expect chose(question, "cats|dogs", answer, person, :denial) == said(question, "no", person)
  }
}

test "a yes falls back, and so does anything more than one of these words" {
  answer = each(
    "yes",
    "yeah, please",
    "both of them",
    "the both",
    "not both",
    "all three",
    "neither one",
    "none?",
    "no tea",
    "nothing",
    "no, coffee",
    "both and coffee",
  )
  expect chose(drinks, "green tea|coffee", answer) is none
}

test "these words fall back where the list is in the subject" {
  (question, options) = each(
    ("Is Monday or Tuesday better?", "Monday|Tuesday"),
    ("Is the name or date above correct?", "name|date"),
    ("Is the room cleaning or laundry included?", "cleaning|laundry"),
    ("Is your son or daughter over 18 years old?", "son|daughter"),
  )
  expect chose(question, options, each("both", "all", "no", "neither", "none")) is none
}

test "or where the options aren't listed just once, or can't be told apart" {
  answer = each("both", "all", "no", "neither", "none")
  expect chose(drinks, each("coffee|green tea", "coffee", "green tea|coffee|juice"), answer) is none
  expect chose("Do you want tea or tea?", "tea|tea", answer) is none
  expect chose("Do you want tea or coffee after tea or coffee?", "tea|coffee", answer) is none
}

test "an option comes before \"both\", and a letter before a yes or a no" {
  expect chose("Would you like tea, coffee or both?", "tea|coffee|both", "Both")
    == "You would like Both."
  expect chose("Do you want row M or N?", "M|N", "N") == "You want row N."
  expect chose("Do you want row X or Y?", "X|Y", "Y") == "You want row Y."
  expect chose("Do you want row M or N?", "M|N", "no", kind: :denial)
    == "You do not want row M or N."
}

test "a yes or a no picks nothing, even if it's listed" {
  question = "Do you smoke, Y or N?"
  expect chose(question, "Y|N", "N", kind: :denial) == said(question, "no")
  expect chose(question, "Y|N", "Y") is none
  expect chose("Do you agree, yes or maybe?", "yes|maybe", "yes") is none
}
