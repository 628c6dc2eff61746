// Questions that ask for a declaration or a promise, whose "any" means "every".

import ./helpers { choices, chose, said }

test "a yes to a declaration isn't read back as a yes to some of it" {
  for question in choices("""
    Are you free from any infectious disease?|Is the food free of anything harmful?
    |Do you deny any wrongdoing?|Do you guarantee to pay for any damage?
    |Do you commit to paying for any damage?|Do you release us from any claims?
    """) {
    expect said(question, "yes", :first) is none
  }
}

test "a no to being free of all isn't read back as being free of none" {
  question = each("Are you free from any infectious disease?", "Is the car free of some defects?")
  expect said(question, "no", :first) is none
}

test "other questions with such words are still read back" {
  expect said("Have you committed any crimes?", "yes", :first) == "I have committed some crimes."
  expect said("Do you have any free time?", "yes", :first) == "I have some free time."
  expect said("Are you free from infection?", "yes", :first) == "I am free from infection."
  expect said("Do you guarantee to pay for any damage?", "no", :first)
    == "I do not guarantee to pay for any damage."
}

test "a choice in a declaration falls back where its yes or its no would" {
  expect chose("Are you free from any pain or fever?", "pain|fever", each("pain", "both", "none"))
    is none
  expect chose("Do you deny theft or any wrongdoing?", "theft|any wrongdoing", "any wrongdoing")
    is none
}
