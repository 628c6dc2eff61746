// Options whose leading "a" may be a letter, and not an article that an answer can leave out.

import random
import ./helpers { chose, drawn, list_of, persons }

const group = "Is your blood group A negative or O negative?"

test "I'm not given a letter that I never said" {
  expect chose(group, "A negative|O negative", each("negative", "the negative"), :first) is none
  expect chose("what is your blood group", "a positive|b positive", "positive", :first) is none
}

test "an answer still picks with its letter, or without an article" {
  expect chose(group, "A negative|O negative", "A negative", :first)
    == "My blood group is A negative."
  expect chose(
    "Would you like a coffee or an iced coffee?",
    "a coffee|an iced coffee",
    "coffee",
    :first,
  ) == "I would like a coffee."
}

// Each option is a first word and an ending.
const first_words = list_of("A|a|A|an|the|O|AB")
const endings = list_of("negative|positive|rhesus null")

// Each has a _ where it lists its options, if it does.
const questions = list_of("Do you have _?|Which do you have, _?|Which do you have?")

fn is_article(word: Str) -> Bool { word is "A" | "a" | "an" | "the" }

test "an answer that lacks its option's \"a\" is read back only if it fits no other" (seed: u32) {
  var rng = random.new(seed)
  for _ in 0..20 {
    // Two options can be told apart unless they have the same ending, and the same letter or none.
    var options = List<(Text, Text)>()
    while options.size < 3 {
      (first, ending) = (drawn(edit rng, first_words), drawn(edit rng, endings))
      has_twin = options.any(((word, other)) => {
        other == ending and (word == first or (is_article(word) and is_article(first)))
      })

      if not has_twin { options.push((first, ending)) }
    }

    var named = List<Text>(), fits_another = false
    for (first, ending) in options[..1 + rng.below(3)] {
      if not is_article(first) or rng.below(3) == 0 {
        named.push("{first} {ending}")
        continue
      }

      named.push(list_of("{ending}|{ending.upper_ascii()}|the {ending}")[rng.below(3)])
      has_rival = options.count(((_, other)) => other == ending) > 1
      if first is "A" | "a" and has_rival { fits_another = true }
    }

    var offered = options.map(((first, ending)) => "{first} {ending}")
    rng.shuffle(edit offered)
    answer = named.join(" and ") + ["", " please"][rng.below(2)]
    for question in questions {
      asked = question.replace("_", offered.join(" or "))
      told = chose(asked, offered.join("|"), answer, drawn(edit rng, persons))
      expect (told is none) == fits_another
    }
  }
}

test "an option's case, spacing and closing words don't hide its rival" {
  rival = each("O NEGATIVE", "o  negative", "O negative.", "O negative, please")
  expect chose("What is your group?", "A negative|{rival}", "negative") is none
}

test "an answer that fits two options isn't taken for a no or for \"all\" instead" {
  ending = each("N", "all")
  expect chose("Do you want A {ending} or B {ending}?", "A {ending}|B {ending}", ending) is none
}
