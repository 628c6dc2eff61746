import fullsentence { Kind, Person, Sentence, restate, restate_choice }
import random

pub const persons: List<Person> = [:first, :second, :third(:they), :third(:he), :third(:she)]

// Returns the statement, or none if the question and its answer were just repeated.
pub fn said(question: Str, answer: Str, person: Person = :second) -> Text? {
  sentence = restate(question, answer, person)
  if sentence.kind != :fallback { return sentence.text }
  expect sentence.text == "{question} {answer}"
  none
}

// The items of a text such as "tea|green tea".
pub fn list_of(text: Str) -> List<Text> { text.split('|').map(item => Text(item.trim())) }

// The same as `said` for a choice, whose options are parted by "|". A sentence has to be of the
// given kind.
pub fn chose(
  question: Str,
  options: Str,
  answer: Str,
  person: Person = :second,
  kind: Kind = :statement,
) -> Text? {
  sentence = restate_choice(question, list_of(options), answer, person)
  if sentence.kind == kind { return sentence.text }
  expect sentence.kind == :fallback and sentence.text == "{question} {answer}"
  none
}

// What a pattern gives with a plain noun for its _, but with this phrase in the noun's place.
pub fn told_with(pattern: Str, phrase: Str, answer: Str, person: Person = :second) -> Text {
  plain = said(pattern.replace("_", "tea"), answer, person) else panic("{pattern} is read")
  plain.replace("tea", phrase)
}

pub fn drawn<T: Copy + Owned>(edit rng: random.Rng, items: [T]) -> T {
  items[rng.below(items.size)]
}

// Begins with one item from each of the starts, and goes on with some from the vocabulary. Most
// such questions aren't English, but each is close enough to get well into the grammar.
pub fn random_question(
  edit rng: random.Rng,
  starts: [List<Text>],
  vocabulary: [Text],
  least: Int,
  most: Int,
) -> Text {
  var parts = List<Text>()
  for items in starts { parts.push(drawn(edit rng, items)) }
  for _ in 0..least + rng.below(most - least + 1) { parts.push(drawn(edit rng, vocabulary)) }
  parts.join(" ").trim()
}

// A slow model of a finished sentence, given the plain one and the answer's wording. It takes a
// statement that starts with the wording's whole words to begin with its answer.
pub fn finished_form(plain: Sentence, wording: Str) -> Sentence {
  if plain.kind is :fallback | :skipped { return plain }
  begins_with_answer = plain.kind == :statement and plain.text.starts_with(wording + " ")
  first_word = plain.text.words().first() else ""
  has_capital = first_word.chars.any(c => c is 'A'..='Z')
  var text = ""
  for c in plain.text.chars {
    text.add(
      if text.is_empty() and not (begins_with_answer or has_capital) {
        "{c}".upper_ascii()
      } else {
        "{c}"
      }
    )
  }

  if not list_of(`.|!|."|!"`).any(ending => text.ends_with(ending)) { text.add(".") }
  Sentence { text, kind: plain.kind }
}

// Each is a singular and its plural, spelled out apart from the code's rules.
pub const counted_nouns = list_of("""
  adult adults|child children|grandchild grandchildren|stepchild stepchildren|person people
  |salesperson salespeople|man men|woman women|policeman policemen|specimen specimens|mouse mice
  |goose geese|tooth teeth|foot feet|wife wives|midwife midwives|knife knives|leaf leaves
  |loaf loaves|scarf scarves|calf calves|wolf wolves|thief thieves|bookshelf bookshelves|glove gloves
  |sleeve sleeves|valve valves|drive drives|olive olives|baby babies|fly flies|pie pies|lie lies
  |selfie selfies|hoodie hoodies|zombie zombies|calorie calories|quiz quizzes|prize prizes
  |diagnosis diagnoses|analysis analyses|crisis crises|dose doses|glass glasses|class classes
  |nurse nurses|bus buses|minibus minibuses|status statuses|house houses|excuse excuses|taxi taxis
  |menu menus|ski skis|toothache toothaches|quiche quiches|coach coaches|beach beaches|dish dishes
  |box boxes|mango mangoes|shoe shoes|potato potatoes|series series|sheep sheep|ROOM ROOMS|TV TVs
  """)
