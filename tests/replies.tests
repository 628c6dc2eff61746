// Which answers are a yes or a no, as README.md lists them.

import fullsentence { Sentence, restate }
import ./helpers { list_of, said }

const yeses = list_of("yes|yeah|yep|yup|y")
const noes = list_of("no|nope|nah|n")

// The ways to write one word as a whole answer.
fn spellings(word: Str) -> List<Text> {
  var all = List<Text>()
  for cased in [Text(word), word.upper_ascii(), word[..1].upper_ascii() + word[1..]] {
    for courtesy in ["", " please", ", please", ",thanks", " Thanks", ",  thank you"] {
      for end in ["", ".", "!", "...", " ", "!\n"] {
        all.push("{cased}{courtesy}{end}")
        all.push("\u{a0}{cased}{courtesy}{end}")
      }
    }
  }

  all
}

test "every yes is a confirmation" {
  for answer in spellings(yeses[each(0..yeses.size)]) {
    expect restate("Do you smoke?", answer) == Sentence { text: "You smoke.", kind: :confirmation }
  }
}

test "every no is a denial" {
  for answer in spellings(noes[each(0..noes.size)]) {
    expect restate("Do you smoke?", answer) == Sentence { text: "You do not smoke.", kind: :denial }
  }
}

test "a yes or a no is never the answer to an open question" {
  for answer in (yeses + noes).flat_map(word => spellings(word)) {
    expect restate("What do you want?", answer).kind == :fallback
  }
}

test "an answer that passes over the question is neither a yes nor a no" {
  for word in list_of("""
    pass|skip|skipped|next|later|n/a|na|idk|dunno|maybe|perhaps|depends|unsure|unknown|undecided
    |sorry|pardon|whatever|tbd|no comment|no answer|no idea|not sure|rather not say|-|?|.|please
    |thanks|thank you
    """) {
    for answer in spellings(word) {
      expect (answer, restate("Do you smoke?", answer).kind) == (answer, :fallback)
    }
  }
}

test "nor is an answer that only resembles one" {
  for answer in list_of("""
    ye|yea|yess|yesterday|ok|okay|sure|true|1|not|none|never|now|nop|na|Noah|false|0|y/n|yes/no
    |yes no|no yes|yes?|no?|yes, no thanks|no, please do|no please stop|please no|nothanks|no thank
    """) {
    expect said("Do you smoke?", answer) is none
  }
}

test "a yes or a no with more after it falls back" {
  question = each("What do you want?", "Do you want tea?")
  for word in list_of("yes|yeah|yep|yup|no|nope|nah|Nope") {
    for more in [" tea", ", tea", ",tea", "; tea", ". Tea", "! Tea", " - tea"] {
      expect said(question, word + more) is none
    }
  }
}

test "a lone letter inside an answer isn't a yes or a no" {
  answer = each("plan Y", "rock n roll")
  expect said("What do you want?", answer) == "You want {answer}."
}

test "an answer that evades an open question isn't put into a statement" {
  question = each("What is your name?", "Who is coming?", "Where do you live?", "How are you?")
  expect said(question, "Lima") is not none
  for word in list_of("""
    depends|dunno|idk|maybe|n/a|na|pardon|pass|perhaps|skip|skipped|sorry|tba|tbd|undecided|unknown
    |unsure|what|whatever|whenever|wherever|um|uh|please|thanks|thank you
    """) {
    for answer in [word, word.upper_ascii(), "{word}.", "{word}!"] {
      expect said(question, answer) is none
    }
  }
}

test "\"skip this question\" isn't taken for a name or a place" {
  expect said("What is your name?", "skip this question") is none
  expect said("Where do you live?", "next question") is none
}

test "nothing is said for someone who passes over a question, however it's put" {
  (question, answer) = each(
    ("What is your name?", "Ann"),
    ("Who is coming?", "Ann"),
    ("Where do you live?", "Lima"),
    ("When do you arrive?", "next week"),
    ("How are you?", "fine"),
    ("Why did you leave?", "I was ill"),
  )
  expect said(question, answer) is not none

  var passes = list_of("next|next question|maybe later|ask me later|it depends|N.A.|who knows")
  for start in list_of("|just|I|I'll|I’d rather|let's|I want to|I prefer to|sorry,") {
    for verb in list_of("skip|pass|decline|refuse") {
      for end in list_of("|it|this|that one|this question|the question|on that|for now|to answer") {
        passes.push("{start} {verb} {end}".trim())
      }
    }
  }

  for pass in passes {
    for written in [pass, pass.upper_ascii(), "({pass})", "\"{pass}\"", "{pass}…"] {
      expect said(question, written) is none
    }
  }
}

test "an answer that only has such a word in it is used" {
  answer = each("a skip", "the pass", "a day pass", "skip hire", "pass 3", "the next one", "this")
  expect said("What do you want?", answer) == "You want {answer}."
}
