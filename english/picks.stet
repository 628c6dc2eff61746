// Finds which of a question's options an answer names.

import unicode
import ./answers
import ./lists { Listing }
import ./tokens { Token, key_at }

// Has each option's position under every key that names it, such as "a coffee" and "coffee". The
// sizes say how many tokens an answer may spend on one option. An ambiguous key lacks its option's
// "a" and fits another option too, as "negative" fits "A negative" and "O negative".
pub type Menu { positions: Map<Text, Size>, sizes: Set<Size>, ambiguous_keys: Set<Text> }

// The positions are those of the options that an answer names, in its order. The wording is the
// answer without its courtesy and its stop, and may begin with an article. An ambiguous pick names
// an option by an ambiguous key.
pub data Pick { positions: List<Size>, wording: Text, has_article: Bool, is_ambiguous: Bool }

// The article that a pick takes from the question's list, if it brings none of its own.
pub fn Pick.article_in(self, listing: Listing) -> Text? {
  if @has_article { none } else { listing.article_of(try @positions.first()) }
}

// Returns none if there's no choice to make, or if an answer couldn't tell two options apart.
pub fn menu_of(options: [Text]) -> Menu? {
  claim if options.size < 2 or options.any(option => unicode.trim(option).is_empty()) {
    result is none
  }

  if options.size < 2 or options.any(option => unicode.trim(option).is_empty()) { return none }
  var positions = Map<Text, Size>(), sizes = Set<Size>()
  var after_a = List<Text>(), after_other = Set<Text>()
  for position, option in options {
    for name in names_of(option) {
      // An answer may leave out an article, or add one.
      sizes.extend([max(name.size - 1, 1), name.size, name.size + 1])
      for key in keys_of(name) {
        if positions.get_or_insert(key, position) != position { return none }
      }

      if name is [first, _, ..] {
        ending = tokens.key_of(name[1..])
        if first.key == "a" { after_a.push(ending) } else { after_other.add(ending) }
      }
    }
  }

  Menu { positions, sizes, ambiguous_keys: Set.of(after_a.filter(key => after_other.has(key))) }
}

// An option goes by all of its words, as "5 p.m." and "a note of thanks" need to, and by those
// before its ending. A courtesy that follows a comma is never one of its words.
fn names_of(option: Str) -> List<List<Token>> {
  whole = tokens.of(answers.wording(option))
  sizes = sizes_without_ending(whole)
  has_comma = key_at(whole, sizes.min() else whole.size) == ","
  sizes.last_items(if has_comma { 1 } else { sizes.size }).map(size => copy whole.first_items(size))
}

fn keys_of(phrase: [Token]) -> List<Text> {
  key = tokens.key_of(phrase)
  if tokens.has_article(phrase) { [key, tokens.key_of(phrase[1..])] } else { [key] }
}

// The size of a phrase such as "Tea. Thanks.", and then its size as each closing stop or courtesy
// comes off. Something is always left, since "thank you" may be an option.
fn sizes_without_ending(phrase: [Token]) -> List<Size> {
  unstopped = without(phrase, ".")
  curt = without_courtesy(unstopped)
  var sizes: List<Size> = [phrase.size, unstopped.size]
  if curt.size < unstopped.size { sizes.extend([curt.size, without(curt, ".").size]) }
  sizes.dedup()
  sizes
}

fn without(phrase: [Token], mark: Str) -> [Token] {
  is_closing = phrase.size > 1 and phrase[phrase.size - 1].key == mark
  if is_closing { phrase[..phrase.size - 1] } else { phrase }
}

fn without_courtesy(phrase: [Token]) -> [Token] {
  for size in 1..=2 {
    if size < phrase.size and answers.is_courtesy(tokens.key_of(phrase.last_items(size))) {
      return without(phrase[..phrase.size - size], ",")
    }
  }

  phrase
}

pub fn Menu.pick(self, answer: Str) -> Pick? {
  claim if result is some(pick) { answer.starts_with(pick.wording) }

  whole = tokens.of(answer)
  readings =
    sizes_without_ending(whole).filter_map(size => @reading(answer, whole.first_items(size)))
  readings.min_by(pick => pick.positions.size)
}

fn Menu.reading(self, answer: Str, said: [Token]) -> Pick? {
  claim if result is some(pick) { answer.starts_with(pick.wording) }

  mentions = try @mentions_in(said)
  positions = mentions.map(mention => mention.position)
  if Set.of(positions).size < positions.size { return none }
  Pick {
    positions,
    wording: answer.first_bytes((try said.last()).end),
    has_article: tokens.has_article(said.first_items((try mentions.first()).size)),
    is_ambiguous: mentions.any(mention => @ambiguous_keys.has(mention.key)),
  }
}

// An option that an answer names, the key that it's found by, and the tokens that name it.
data Mention { position: Size, key: Text, start: Size, size: Size }

// Reads a phrase as options joined by commas or "and". An option may have those in it too, so this
// finds every place where one can begin. The first way to reach a place has the longest option
// before it, which makes "fish and chips" one option where it could be two.
fn Menu.mentions_in(self, phrase: [Token]) -> List<Mention>? {
  var mention_before = Map<Int, Mention>()
  for start in 0..phrase.size {
    invariant every place, mention in mention_before { mention.start < place }

    if start > 0 and not mention_before.has(start) { continue }
    for size in @sizes {
      next = after_joiner(phrase, start + size) else continue
      (key, position) = @entry_for(phrase[start..start + size]) else continue
      _ = mention_before.get_or_insert(next, Mention { position, key, start, size })
    }
  }

  var mentions = List<Mention>(), at = phrase.size
  while at > 0 {
    decreases at

    mention = try mention_before.get(at)
    mentions.push(mention)
    at = mention.start
  }

  mentions.reversed()
}

// Where the next option begins after one that ends here, or the phrase's size after the last.
fn after_joiner(phrase: [Token], end: Int) -> Int? {
  if end == phrase.size { return end }
  var next = end
  if key_at(phrase, next) == "," { next += 1 }
  if key_at(phrase, next) == "and" { next += 1 }
  if end < next < phrase.size { next } else { none }
}

fn Menu.entry_for(self, phrase: [Token]) -> (Text, Size)? {
  for key in keys_of(phrase) {
    if @positions.get(key) is some(position) { return (key, position) }
  }

  none
}
