// Tries the rules in NOTES.md on questions that are put together from parts.

import fullsentence { Person, restate }
import random
import ./helpers { drawn, finished_form, list_of, persons, random_question }

// Each row has a question's auxiliary and verb, and then what a yes and a no give for each person.
const conjugations: List<(Text, Text, Text)> = [
  (
    "do you fly",
    "I fly|you fly|they fly|he flies|she flies",
    "I do not fly|you do not fly|they do not fly|he does not fly|she does not fly",
  ),
  (
    "did you fly",
    "I flew|you flew|they flew|he flew|she flew",
    "I did not fly|you did not fly|they did not fly|he did not fly|she did not fly",
  ),
  (
    "are you in",
    "I am in|you are in|they are in|he is in|she is in",
    "I am not in|you are not in|they are not in|he is not in|she is not in",
  ),
  (
    "were you in",
    "I was in|you were in|they were in|he was in|she was in",
    "I was not in|you were not in|they were not in|he was not in|she was not in",
  ),
  (
    "have you won",
    "I have won|you have won|they have won|he has won|she has won",
    "I have not won|you have not won|they have not won|he has not won|she has not won",
  ),
  (
    "had you won",
    "I had won|you had won|they had won|he had won|she had won",
    "I had not won|you had not won|they had not won|he had not won|she had not won",
  ),
  (
    "will you go",
    "I will go|you will go|they will go|he will go|she will go",
    "I will not go|you will not go|they will not go|he will not go|she will not go",
  ),
]

test "every tense is kept, in every person" {
  (question, confirmations, denials) = conjugations[each(0..conjugations.size)]
  expect persons.map(person => restate(question, "yes", person).text).join("|") == confirmations
  expect persons.map(person => restate(question, "no", person).text).join("|") == denials
}

const openings = list_of("""
  ||||||what|who|which room|what time|what day|what kind of|how many|how many nights|how many times
  |how much|how much tea|where|when|why|how|how long|how often|how old|in which city|by when|who's
  """)

const auxiliaries =
  list_of("do|does|did|is|are|were|have|has|can|will|must|might|don't|booked|lives|")

const subjects =
  list_of("you|you|you|I|we|it|there|this|anyone|your dog|the old room|all|any|Ann Lee|")

const vocabulary = list_of("""
  need|want|like|go|going|give|pay|live|check|be|been|being|have|called|eating|juggle|last|think
  |to|to|in|for|with|of|from|at|per|up|a|the|your|you|you'd|us|me|I|it|that|and|,|if|when|any|some
  |ever|still|usually|yet|all|not|never|no|room|week|school|ready|very|tomorrow|12|é|’|'|please|.
  """)

const phrases = list_of("""
  three|one|a|a few|about ten|two rooms|a week|twice|$5|noon|May 5|5 p.m.|Lima|the|the garage|Ann
  |my sister|me|with Ann|to|of|,|, a|a ,|very|fine|never|nobody|card|because I was ill|I|寿司|12|.
  """)

fn question_from(edit rng: random.Rng) -> Text {
  random_question(edit rng, [openings, auxiliaries, subjects], vocabulary, least: 0, most: 5) + "?"
}

// This knows only the negations that these questions, and their statements, can have.
fn negations_in(text: Str) -> Int {
  text.lower_ascii().split_in(ascii_set(" ,.?")).count(word => {
    word is "no" | "not" | "never" | "nobody" | "nothing" | "nowhere" | "cannot" | "don't"
  })
}

test "a no has one negation and a yes has none, or else the question is repeated" (seed: u32) {
  var rng = random.new(seed)
  for _ in 0..40 {
    question = question_from(edit rng)
    for (answer, negations) in [("yes", 0), ("no", 1)] {
      sentence = restate(question, answer, drawn(edit rng, persons))
      if sentence.kind == :fallback {
        expect sentence.text == "{question} {answer}"
      } else {
        expect sentence.kind == if negations == 0 { :confirmation } else { :denial }
        expect negations_in(sentence.text) == negations and negations_in(question) == 0
      }
    }
  }
}

test "any other answer is kept, and no negation is added to it" (seed: u32) {
  var rng = random.new(seed)
  for _ in 0..80 {
    question = question_from(edit rng)
    answer = drawn(edit rng, phrases)
    sentence = restate(question, answer, drawn(edit rng, persons))
    if sentence.kind == :fallback {
      expect sentence.text == "{question} {answer}"
    } else {
      expect sentence.kind == :statement and not sentence.text.has('?')
      expect sentence.text.contains(answer)
      expect negations_in(sentence.text) == negations_in(answer)
    }
  }
}

// None of these is a word that a question could put at the start of its statement.
const replies =
  list_of("yes|no||two|2|jam|eBay|éclairs|Bo|my sister|my sister!|5 p.m.|great!|never|noon")

test "a finished sentence is the plain one, with a capital and a stop" (seed: u32) {
  var rng = random.new(seed)
  for _ in 0..80 {
    bare = question_from(edit rng).trim_suffix("?")
    answer = drawn(edit rng, replies)
    person = drawn(edit rng, persons)
    with_capital = bare.first_bytes(1).upper_ascii() + bare.trim_prefix(bare.first_bytes(1))
    for question in [Text(bare), "{bare}?", with_capital, "{with_capital}?"] {
      expect restate(question, answer, person, is_finished: true)
        == finished_form(restate(question, answer, person), answer)
    }
  }
}

test "any text at all gets a sentence" (question: Text, answer: Text, person: Person) {
  expect restate(question, none, person).kind == :skipped
  expect restate(question, answer, person).kind != :skipped or answer.chars.all(c => c.is_space())
  for opening in [
    "what is",
    "how many rooms do you",
    "where do you",
    "when is",
    "do you",
    "is the",
  ] {
    expect restate("{opening} {question}", "no", person).kind is :denial | :fallback
    expect restate("{opening} like", "a{answer}", person).kind is :statement | :fallback
  }
}

test "a long question doesn't take time for each pair of its words" {
  question = "Which {"books ".repeat(30_000)}do you want?"
  expect restate(question, "novels").text == "You want novels."
}

test "nor does a long question or answer of any other shape" {
  (start, word, end) = each(
    ("Do you", "usually", "smoke"),
    ("Do you want", "to want", "tea"),
    ("Does the owner", "of the car", "work"),
    ("Is the person driving the car", "fully", "insured"),
    ("Is it fine if", "you usually", "smoke"),
    ("Do you smoke", "if so required", "now"),
    ("Is it", "n'", "x"),
  )
  question = "{start} {"{word} ".repeat(10_000)}{end}?"
  expect restate(question, "no", :third(:she)).kind is :denial | :fallback
  expect restate("What {question.lower_ascii()}", "tea").kind is :statement | :fallback
  expect restate("What do you want?", question.trim_suffix("?")).kind is :statement | :fallback
}

test "one answer is never given to two questions" {
  (first, answer) = each(
    ("Do you smoke", "yes"),
    ("Is your dog insured", "no"),
    ("Have you ever flown", "no"),
    ("Who smokes", "Ann"),
    ("How many guests are coming", "two"),
    ("How many guests are in your party", "two"),
    ("What do you drink", "tea"),
  )
  seconds = """
    what|which one|who|whom|whose|where|when|why|how|how much|what's the reason|what'd it cost
    |where/when|for how long|since when|roughly how often|please say why|do you mind|is it often
    """

  for link in [", and if", " and if", ", if", " if", ",if", " but If"] {
    for condition in ["so ", "so, ", "so,", "yes ", "YES, ", "yes-"] {
      for second in seconds.split('|') {
        question = "{first}{link} {condition}{second.trim()}?"
        for person in persons {
          expect restate(question, answer, person).text == "{question} {answer}"
        }
      }
    }
  }
}

test "an \"if so\" is kept only if it begins no second question" {
  expect restate("Were you treated, and if so treated where?", "no").kind == :fallback
  ending = each("if so required", "if so many people ask how", "if yes is the answer")
  expect restate("Will you call {ending}?", "yes").text == "You will call {ending}."
}

test "a follow-up, a request or a prompt never ends up in a statement" {
  (first, answer) = each(
    ("Do you smoke", "yes"),
    ("Is your dog insured", "no"),
    ("Who smokes", "Ann"),
    ("How many guests are in your party", "two"),
    ("What do you drink", "tea"),
    ("Why did you leave", "illness"),
  )
  expect restate("{first}?", answer).kind != :fallback

  var endings = list_of("y/n|Y/N|？|？ How often|！")
  for link in list_of("and|, and|,|but") {
    for second in list_of(
      "how long|for how long|since when|with whom|up to what age|at what time"
    ) {
      endings.push("{link} {second}")
    }
  }

  for link in list_of("if so|, if so,|, if yes|and if yes|, If YES,") {
    for request in list_of("please specify|give details|explain|describe it|number of days") {
      endings.push("{link} {request}")
    }
  }

  for ending in endings {
    question = "{first} {ending}".replace(" ,", ",")
    for person in persons {
      expect restate(question, answer, person).text == "{question} {answer}"
    }
  }
}
