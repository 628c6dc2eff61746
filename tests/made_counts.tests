// Tries a pick of one on questions that are made from parts, whose right statement is known.

import random
import ./helpers { chose, counted_nouns, drawn, list_of, persons, said }

// A number in these counts its noun, and no verb has to agree with it.
const counting = list_of("""
  Do you need _|Did your son buy _|Have you ever had _|Have you _|Are you bringing _|Will it be _
  |Is it _|Are you paying for _|Can we send you _|Did you give them _|Would you like to order _
  |Will you pick up _|Do you know if it was _|Will you stay there with _|DO YOU NEED _
  """)

// In these it may be a name, or its noun is a verb's subject.
const doubtful = list_of("""
  Do you have type _|Do you want the _|Do you need only _|Do you need at least _|Are _|Do _
  |Are there _|Will there be _|Is there room for _|Do you think there are _|Do you know if _
  """)

// None of these has a plural before its first small word.
const endings = list_of("""
  | today| upstairs| for your guests| of ours| each| that we sell| when it rains| and towels
  |, please| sometimes
  """)
  .map(ending => if ending.is_empty() or ending.starts_with(",") { ending } else { " {ending}" })

// Each is a list, its options and an answer that picks one.
const lists: List<(Text, Text, Text)> = [
  ("one or two", "one|two", "one"),
  ("ONE OR TWO", "One|Two", "oNe"),
  ("1, 2 or 3", "1|2|3", "1"),
  ("two or one", "two|one", "ONE"),
]

test "a pick of one is worded as a yes to one of that thing" (seed: u32) {
  var rng = random.new(seed)
  for start in counting {
    (singular, plural) = drawn(edit rng, counted_nouns).cut(' ')
    (list, options, one) = drawn(edit rng, lists)
    pattern = start + drawn(edit rng, endings) + "?"
    person = drawn(edit rng, persons)
    answer = one + ["", ".", ", please"][rng.below(3)]

    told = said(pattern.replace("_", "{one} {singular}"), "yes", person)
    expect told is not none
    expect chose(pattern.replace("_", "{list} {plural else ""}"), options, answer, person) == told
  }
}

test "it falls back before a plural, unless that's all that it can count" (seed: u32) {
  var rng = random.new(seed)
  for start in counting + doubtful {
    plural = drawn(edit rng, counted_nouns).cut(' ').1 else ""
    if plural == "sheep" { continue }  // It doesn't look plural.
    (list, options, one) = drawn(edit rng, lists)
    pattern = start + ["", " included", " for you"][rng.below(3)] + "?"
    var phrases: List<Text> = ["double {plural}", "sports {plural}", "fully insured {plural}"]
    if doubtful.has(start) { phrases.push(plural) }
    for phrase in phrases {
      expect chose(pattern.replace("_", "{list} {phrase}"), options, one) is none
    }
  }
}

const plurals = list_of("""
  beds|children|COPIES|people|books|cans|mines|years'|years’|beds/cots|beds/cot|beds*|sons-in-law
  """)

const other_words = list_of("""
  you|it|there|we|her|your|the|a|any|for|of|to|and|that|if|,|ever|be|are|have|need|book|think|coming
  |booked|room|type|double|ready|today
  """)

fn some_words(edit rng: random.Rng, most: Int) -> Text {
  vocabulary = other_words + plurals.first_items(5)
  var text = ""
  for _ in 0..rng.below(most + 1) { text.add(" " + drawn(edit rng, vocabulary)) }
  text
}

test "whatever the question, my one is said as I said it, and no plural follows it" (seed: u32) {
  var rng = random.new(seed)
  for opening in list_of("Do|Do you|Does Ann|Did we|Is|Are|Are you|Are there|Have you|Can you") {
    for plural in plurals {
      (list, options, one) = drawn(edit rng, lists)
      question = "{opening}{some_words(edit rng, 3)} {list} {plural}{some_words(edit rng, 3)}?"
      person = drawn(edit rng, persons)
      text = chose(question, options, one, person) else continue
      after = text.cut_text("{one} ").1 else panic("\"{text}\" lacks the answer")
      expect not plurals.any(noun => after.starts_with(noun.cut('/').0))
    }
  }
}
