// A no to a question about "a parent" or "one of your parents", which is said of them all.

import ./helpers { choices, chose, said }

test "a no isn't read back as if it were about just one" {
  for question in choices("""
    Has one of your parents had cancer?|Have two of your relatives had cancer?
    |Have 2 drivers had an accident?|Does a family member have diabetes?
    """) {
    expect said(question, "no", :first) is none
  }

  expect chose("Does a parent smoke or drink?", "smoke|drink", "neither", :first) is none
}

test "a yes is still read back, and so is a no that's said of them all" {
  expect said("Is an interpreter needed?", "no", :first) == "An interpreter is not needed."
  expect said("Is there a lift?", "no", :first) == "There is not a lift."
  expect said("Is anyone injured?", "no", :first) == "No one is injured."
  expect said("Does a family member have diabetes?", "yes", :first)
    == "A family member has diabetes."
}
