test "a skipped question is only repeated" {
  skipped = Sentence { text: "Do you smoke?", kind: :skipped }
  expect restate("Do you smoke?", none) == skipped
  expect restate("Do you smoke?", each("", " ", "\n\u{3000}")) == skipped
}

test "a no is a denial, in the chosen person" {
  expect restate("Do you smoke?", "no", :third(:he))
    == Sentence { text: "He does not smoke.", kind: :denial }
}

test "a negative question is followed by its answer" {
  expect restate("Don't you smoke?", "no")
    == Sentence { text: "Don't you smoke? no", kind: :fallback }
}

test "an unrecognized form is followed by its answer" {
  expect restate(" Name: ", " Ann  Lee ") == Sentence { text: "Name: Ann  Lee", kind: :fallback }
  expect restate("", "three") == Sentence { text: "three", kind: :fallback }
}

test "a sentence prints as its text" { expect "{restate("Name:", "Ann")}" == "Name: Ann" }
