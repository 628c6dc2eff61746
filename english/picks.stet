// Finds which of a question's options an answer names.

import unicode
import ./answers
import ./tokens { Token, key_at }

// Has each option's position under every key that names it, such as "a coffee" and "coffee".
pub type Menu { positions: Map<Text, Size> }

// The wording is the answer without its courtesy and its stop.
pub data Pick { position: Size, wording: Text }

// Returns none if there's no choice to make, or if an answer couldn't tell two options apart.
pub fn menu_of(options: [Text]) -> Menu? {
  if options.size < 2 or options.any(option => unicode.trim(option).is_empty()) { return none }
  var positions = Map<Text, Size>()
  for position, option in options {
    for name in names_of(option) {
      for key in keys_of(name) {
        if positions.get_or_insert(key, position) != position { return none }
      }
    }
  }

  Menu { positions }
}

// An option goes by all of its words, as "5 p.m." and "a note of thanks" need to, and by those
// before its ending. A courtesy that follows a comma is never one of its words.
fn names_of(option: Str) -> List<List<Token>> {
  whole = tokens.of(answers.wording(option))
  sizes = sizes_without_ending(whole)
  has_comma = key_at(whole, sizes.min() else whole.size) == ","
  sizes.last_items(if has_comma { 1 } else { sizes.size }).map(size => copy whole.first_items(size))
}

fn keys_of(phrase: [Token]) -> List<Text> {
  key = tokens.key_of(phrase)
  if tokens.has_article(phrase) { [key, tokens.key_of(phrase[1..])] } else { [key] }
}

// The size of a phrase such as "Tea. Thanks.", and then its size as each closing stop or courtesy
// comes off. Something is always left, since "thank you" may be an option.
fn sizes_without_ending(phrase: [Token]) -> List<Size> {
  unstopped = without(phrase, ".")
  curt = without_courtesy(unstopped)
  var sizes: List<Size> = [phrase.size, unstopped.size]
  if curt.size < unstopped.size { sizes.extend([curt.size, without(curt, ".").size]) }
  sizes.dedup()
  sizes
}

fn without(phrase: [Token], mark: Str) -> [Token] {
  is_closing = phrase.size > 1 and phrase[phrase.size - 1].key == mark
  if is_closing { phrase[..phrase.size - 1] } else { phrase }
}

fn without_courtesy(phrase: [Token]) -> [Token] {
  for size in 1..=2 {
    if size < phrase.size and answers.is_courtesy(tokens.key_of(phrase.last_items(size))) {
      return without(phrase[..phrase.size - size], ",")
    }
  }

  phrase
}

pub fn Menu.pick(self, answer: Str) -> Pick? {
  whole = tokens.of(answer)
  for size in sizes_without_ending(whole) {
    said = whole.first_items(size)
    position = @position_of(said) else continue
    return Pick { position, wording: answer.first_bytes((try said.last()).end) }
  }

  none
}

fn Menu.position_of(self, phrase: [Token]) -> Size? {
  keys_of(phrase).filter_map(key => @positions.get(key)).first()
}
