// Yes-or-no questions that list more than their options, as when a dish has run out.

import ./helpers { chose }

const dishes = "Do you want beef, chicken or fish?"

test "I'm not given a dish that I didn't pick" {
  expect chose(dishes, "chicken|fish", each("fish", "both"), :first) is none
  expect chose("Do you want beef, chicken, fish or tofu?", "beef|chicken", "chicken", :first)
    is none
  expect chose("Do you want a steak, a salad or a soup?", "salad|soup", "soup", :first) is none
}

test "a comma inside the list, or before a closing \"please\", doesn't count" {
  expect chose(dishes, "beef|chicken|fish", "fish", :first) == "I want fish."
  expect chose("Do you want tea or coffee, please?", "tea|coffee", "tea", :first) == "I want tea."
}
