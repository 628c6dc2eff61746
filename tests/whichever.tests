// Questions whose "any" may mean "whichever", so that a no only rules out some.

import fullsentence { Sentence, restate }
import ./helpers { said }

test "an \"any\" that may mean \"whichever\" isn't read back as \"some\" or as none" {
  expect said("Do you accept any card?", "yes") is none
  expect said("Can you work any shift?", "no") is none
  expect said("Are you able to work any shift?", each("yes", "no")) is none
  expect said("Can we call you at any time?", "no") is none
  expect restate("Is any time OK?", "no")
    == Sentence { text: "Is any time OK? no", kind: :fallback }
}

test "any other \"any\" is still read back, and so is a yes that keeps its word" {
  expect restate("Do you have any rooms available?", "no")
    == Sentence { text: "You do not have any rooms available.", kind: :denial }
  expect restate("Will you need any help?", "no")
    == Sentence { text: "You will not need any help.", kind: :denial }
  expect restate("Can you start anytime?", "yes")
    == Sentence { text: "You can start anytime.", kind: :confirmation }
}
