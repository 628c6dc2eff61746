test "a skipped question is only repeated" {
  skipped = Sentence { text: "Do you smoke?", kind: :skipped }
  expect restate("Do you smoke?", none) == skipped
  expect restate("Do you smoke?", each("", " ", "\n\u{3000}")) == skipped
}

test "an unrecognized form is followed by its answer" {
  expect restate(" Name: ", " Ann  Lee ") == Sentence { text: "Name: Ann  Lee", kind: :fallback }
  expect restate("", "three") == Sentence { text: "three", kind: :fallback }
}

test "a sentence prints as its text" { expect "{restate("Name:", "Ann")}" == "Name: Ann" }
