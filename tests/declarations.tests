// Questions that ask for a declaration or a promise, whose "any" means "every".

import fullsentence { Sentence, restate }
import random
import ./helpers { chose, drawn, list_of, persons, random_question, said, told_with }

test "a yes to a declaration isn't read back as a yes to some of it" {
  for question in list_of("""
    Are you free from any infectious disease?|Is the food free of anything harmful?
    |Do you deny any wrongdoing?|Do you guarantee to pay for any damage?
    |Do you commit to paying for any damage?|Do you release us from any claims?
    """) {
    expect said(question, "yes", :first) is none
  }
}

test "a no to being free of all isn't read back as being free of none" {
  question = each("Are you free from any infectious disease?", "Is the car free of some defects?")
  expect said(question, "no", :first) is none
}

test "other questions with such words are still read back" {
  expect said("Have you committed any crimes?", "yes", :first) == "I have committed some crimes."
  expect said("Do you have any free time?", "yes", :first) == "I have some free time."
  expect said("Are you free from infection?", "yes", :first) == "I am free from infection."
  expect said("Do you guarantee to pay for any damage?", "no", :first)
    == "I do not guarantee to pay for any damage."
}

test "a no keeps the \"some\" of a promise, but not that of a declaration" {
  expect restate("Do you promise to pay for some damage?", "no")
    == Sentence { text: "You do not promise to pay for some damage.", kind: :denial }
  expect restate("Do you guarantee to pay for some damage?", "no")
    == Sentence { text: "You do not guarantee to pay for any damage.", kind: :denial }
}

test "a choice in a declaration falls back where its yes or its no would" {
  expect chose("Are you free from any pain or fever?", "pain|fever", each("pain", "both", "none"))
    is none
  expect chose("Do you deny theft or any wrongdoing?", "theft|any wrongdoing", "any wrongdoing")
    is none
}

// Each has a _ where an "any" or a "some" can go.
const freedoms = list_of("""
  are you free from _|is the food free of _|ARE YOU FREE OF _|are you drug-free of _
  |have you been free from pain and from _ since then|is the free of charge bus taking _
  |do you confirm that you are free of _
  """)

const declarations = list_of("""
  do you deny _|do you admit/deny _|do you release us from _|do you guarantee to pay for _
  |do you pledge to report _|do you swear to report _|do you commit to paying for _
  |does the guarantee cover _|is the release of _ allowed|do you DENY that you took _
  """)

const any_phrases = list_of("any fault|anyone|anybody|anything|anywhere|ANY fault")

test "a yes to a declaration keeps its terms, or falls back" {
  person = persons[each(0..persons.size)]
  for pattern in freedoms + declarations {
    for phrase in any_phrases {
      expect said(pattern.replace("_", phrase), "yes", person) is none
    }

    for phrase in list_of("some fault|something|anytime|anyone's fault") {
      expect said(pattern.replace("_", phrase), "yes", person)
        == told_with(pattern, phrase, "yes", person)
    }
  }

  pattern = "do you guarantee to leave without _"
  expect said(pattern.replace("_", "any fault"), "yes", person)
    == told_with(pattern, "any fault", "yes", person)
}

test "a no has no \"any\" after \"free from\" or \"free of\", but may in another declaration" {
  person = persons[each(0..persons.size)]
  for phrase in any_phrases + list_of("anytime|anyone's fault") {
    for pattern in freedoms + list_of("are you free from pain without _") {
      expect said(pattern.replace("_", phrase), "no", person) is none
    }

    for pattern in declarations {
      kept = said(pattern.replace("_", phrase), "no", person) else panic("{pattern} is read")
      expect kept.lower_ascii() == told_with(pattern, phrase, "no", person).lower_ascii()
    }
  }

  // A no leaves the "some" of a fact as it is.
  for pattern in freedoms {
    kept: Text? = told_with(pattern, "something", "no", person)
    expect said(pattern.replace("_", "something"), "no", person)
      == if pattern.contains("confirm") { kept } else { none }
  }
}

test "only those spellings count, and only before the \"any\"" {
  for pattern in list_of("""
    have you denied _|have you released _|have you committed to _|did you commit _
    |are you free for _|are you free, of course, for _|are you carefree of _
    |do you buy eggs free-range from _|do you have _ free of charge|do you have _ to deny
    """) {
    expect said(pattern.replace("_", "anything"), "yes") == told_with(pattern, "something", "yes")
    expect said(pattern.replace("_", "something"), "no") == told_with(pattern, "anything", "no")
  }
}

const openings = list_of("will|would|must|do|does|did|is|are|have")
const subjects = list_of("you|you|you|there|this|the food|the guarantee|the release|anyone")
const vocabulary = list_of("""
  free from|free of|free|deny|release|guarantee|pledge|swear|commit to|commit|any|any|anyone|anything
  |some|some|something|be|to|of|pay|fault|harmful|agree|at all|ever|if|without|that|,
  """)

// What follows the first of these openers in a question.
fn after(question: Str, openers: Str) -> Str {
  at = list_of(openers).filter_map(opener => question.find_bytes(" {opener} ")).min() else return ""
  question[at..]
}

fn any_and_some(text: Str) -> List<Text> {
  text.split_in(ascii_set(" ,"))
    .filter(word => word.starts_with("any") or word.starts_with("some"))
    .map(word => Text(word))
}

test "a declaration is never read back as more or less, whatever its shape" (seed: u32) {
  var rng = random.new(seed)
  for _ in 0..100 {
    question = random_question(edit rng, [openings, subjects], vocabulary, least: 1, most: 5)
    person = drawn(edit rng, persons)

    declared = any_and_some(
      after(question, "free from|free of|deny|release|guarantee|pledge|swear|commit to")
    )
    if said(question, "yes", person) is some(text) {
      expect any_and_some(text).last_items(declared.size) == declared
    }

    if said(question, "no", person) is some(text) {
      freed_from = any_and_some(after(question, "free from|free of"))
      expect freed_from.all(word => word.starts_with("some"))
      expect any_and_some(text).last_items(freed_from.size) == freed_from
    }
  }
}
