// Picks that speak of me or the asker, to a question that begins with a question word.

import ./helpers { chose }

test "in the first person, my pick isn't read back as the other party's" {
  (question, options, answer) = each(
    ("Who was at fault, your driver or our driver?", "your driver|our driver", "our driver"),
    ("Where should I send it, your office or my office?", "your office|my office", "my office"),
    ("Where should we send it?", "your office|our office", "your office"),
  )
  expect chose(question, options, answer, :first) is none
}

test "a pick is still read back where it's clear whose it is" {
  question = "Where should we send it, your office or the depot?"
  options = "your office|the depot"
  expect chose(question, options, "the depot", :first) == "You should send it to the depot."
  expect chose(question, options, "your office") == `We should send it to "your office".`
  expect chose("Who is your contact?", "my sister|my brother", "my sister", :first)
    == "My contact is my sister."
  expect chose("Where do you live, the US or Canada?", "the US|Canada", "the US", :first)
    == "I live in the US."
}
