// Finds where a question lists its options, as in "would you like tea or coffee".

import unicode
import ./lexicon
import ./tokens { Token, key_at }

// A question, cut around its list. An article that stands before the list is in neither part.
pub data Listing { before: Text, after: Text }

pub type Search = absent | once(Listing) | twice

// The tokens of one option in a question.
data Span { start: Size, end: Size }

pub fn search(question: Str, options: [Text]) -> Search {
  asked = tokens.of(question)
  wanted = options.map(option => tokens.of(option))
  spans = first_list(asked, wanted) else return :absent
  last = spans.last() else return :absent

  // The search goes on after the list, or "an A or a B" would have a second list in "a B".
  if first_list(asked.last_items(asked.size - last.end), wanted) is not none { return :twice }
  if listing_of(question, asked, spans) is some(listing) { :once(listing) } else { :absent }
}

fn first_list(question: [Token], options: [List<Token>]) -> List<Span>? {
  for start in 0..question.size {
    if list_at(question, start, options) is some(spans) { return spans }
  }

  none
}

fn list_at(question: [Token], start: Size, options: [List<Token>]) -> List<Span>? {
  var spans = List<Span>(), at = start
  for option in options {
    while not has_at(question, at, option) {
      if spans.is_empty() or not may_be_between(key_at(question, at)) { return none }
      at += 1
    }

    spans.push(Span { start: at, end: at + option.size })
    at += option.size
  }

  spans
}

fn has_at(question: [Token], start: Size, option: [Token]) -> Bool {
  for at, token in option {
    if key_at(question, start + at) != token.key { return false }
  }

  true
}

fn may_be_between(key: Str) -> Bool { key is "," | "or" or lexicon.articles.has(key) }

fn listing_of(question: Str, asked: [Token], spans: [Span]) -> Listing? {
  first = try spans.first()
  has_article = lexicon.articles.has(key_at(asked, first.start - 1))
  start = (try asked.get(first.start - if has_article { 1 } else { 0 })).start
  end = (try asked.get((try spans.last()).end - 1)).end
  Listing { before: question.first_bytes(start), after: question.last_bytes(question.size - end) }
}

// Returns "When will you arrive?" for "When will you arrive, Friday or Saturday?", or none unless
// the list is set apart at the question's end.
pub fn Listing.question_without_list(self) -> Text? {
  if not is_closing(tokens.of(@after)) { return none }
  mark = try tokens.of(@before).last()
  if mark.key is not "," | ":" | "?" { return none }
  remainder = unicode.trim(@before.first_bytes(mark.start))
  if @before.has('?') or @after.has('?') { remainder + "?" } else { remainder }
}

// A question's closing "please" is dropped, as it is without options.
fn is_closing(rest: [Token]) -> Bool {
  size = rest.size - if key_at(rest, rest.size - 1) is "?" | "." { 1 } else { 0 }
  tokens.key_of(rest.first_items(size)) is "" | "please" | ", please"
}
