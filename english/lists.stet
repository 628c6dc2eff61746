// Finds where a question lists its options, as in "would you like tea or coffee".

import unicode
import ./lexicon
import ./tokens { Token, key_at }

// A question, cut around its list. The article is one that stands before the first option.
pub data Listing { before: Text, article: Text?, items: List<Item>, after: Text }

// An option as the question spells it. Its article stands before it, or else is its first word. The
// link is all that stands between it and the option before, such as ", or a ".
pub data Item { link: Text, text: Text, article: Text? }

pub type Search = absent | once(Listing) | twice

// The tokens of one option in a question.
data Span { start: Size, end: Size }

pub fn search(question: Str, options: [Text]) -> Search {
  asked = tokens.of(question)
  wanted = options.map(option => tokens.of(option))
  spans = first_list(asked, 0, wanted) else return :absent
  last = spans.last() else return :absent

  // The search goes on after the list, or "an A or a B" would have a second list in "a B".
  if first_list(asked, last.end, wanted) is not none { return :twice }
  if listing_of(question, asked, spans) is some(listing) { :once(listing) } else { :absent }
}

fn first_list(question: [Token], from: Size, options: [List<Token>]) -> List<Span>? {
  for start in from..question.size {
    if list_at(question, start, options) is some(spans) { return spans }
  }

  none
}

fn list_at(question: [Token], start: Size, options: [List<Token>]) -> List<Span>? {
  var spans = List<Span>(), at = start
  for option in options {
    while not has_at(question, at, option) {
      decreases question.size - at

      if spans.is_empty() or not may_be_between(key_at(question, at)) { return none }
      at += 1
    }

    spans.push(Span { start: at, end: at + option.size })
    at += option.size
  }

  spans
}

fn has_at(question: [Token], start: Size, option: [Token]) -> Bool {
  claim if result { start + option.size <= question.size }

  if option.size > question.size - start { return false }
  for at, token in option {
    if question[start + at].key != token.key { return false }
  }

  true
}

fn may_be_between(key: Str) -> Bool { key is "," | "or" or lexicon.articles.has(key) }

fn listing_of(question: Str, asked: [Token], spans: [Span]) -> Listing? {
  var items = List<Item>(), end: Size = 0, end_byte: Size = 0
  for span in spans {
    option = try asked.slice(span.start, span.end)
    start_byte = (try option.first()).start
    link = if items.is_empty() { "" } else { tokens.between(question, end_byte, start_byte) }
    end_byte = (try option.last()).end
    text = tokens.between(question, start_byte, end_byte)
    outer: Token? = if span.start > end { article_before(asked, span.start) } else { none }
    own: Token? = if tokens.has_article(option) { option.first() } else { none }
    items.push(Item { link, text, article: outer?.text else own?.text })
    end = span.end
  }

  start = (try spans.first()).start
  shared = article_before(asked, start)
  Listing {
    before: question.first_bytes((shared else try asked.get(start)).start),
    article: shared?.text,
    items,
    after: question.last_bytes(question.size - end_byte),
  }
}

fn article_before(question: [Token], at: Size) -> Token? {
  token = try question.get(at - 1)

  // The "A" of "take exam A late or early" is a part of a name.
  is_letter = token.text == "A" and (try question.get(at)).text.get(0) is some('a'..='z')
  if lexicon.articles.has(token.key) and not is_letter { token } else { none }
}

// The article that an option takes when it stands alone.
pub fn Listing.article_of(self, position: Size) -> Text? {
  item = try @items.get(position)
  if item.article is some(article) { return article }
  shared = try @article
  if shared.lower_ascii() == "the" { return shared }

  // An accent comes after its letter in this form.
  first = unicode.nfd(item.text).first_bytes(1).lower_ascii()
  if first is "a" | "e" | "i" | "o" | "u" { "an" } else { "a" }
}

// The list as it was asked, less any article before it.
pub fn Listing.text(self) -> Text { @items.map(item => item.link + item.text).join("") }

// The same with "and" for its "or". An "or" inside an option stays.
pub fn Listing.text_with_and(self) -> Text {
  @items.map(item => with_and(item.link) + item.text).join("")
}

fn with_and(link: Str) -> Text {
  var text = "", done: Size = 0
  for token in tokens.of(link) {
    if token.key != "or" { continue }
    text.add(tokens.between(link, done, token.start) + "and")
    done = token.end
  }

  text + tokens.between(link, done, link.size)
}

// Whether the question's choice may be wider than its list, or begins with "either". A pick in the
// list's place would give "you would like tea or both" or "you want beef, fish", which don't say
// what was chosen.
pub fn Listing.leaves_choice_open(self) -> Bool {
  before = tokens.of(@before)
  after = tokens.of(@after)
  if key_at(before, before.size - 1) is "either" | "or" or key_at(after, 0) == "or" { return true }
  if before.last_where(token => not lexicon.articles.has(token.key))?.key == "," { return true }
  next = after.find_where(token => not lexicon.articles.has(token.key)) else return false
  after[next].key == "," and not is_closing(after[next..])
}

// Returns "When will you arrive?" for "When will you arrive, Friday or Saturday?", or none unless
// the list is set apart at the question's end.
pub fn Listing.question_without_list(self) -> Text? {
  if not is_closing(tokens.of(@after)) { return none }
  mark = try tokens.of(@before).last()
  if mark.key is not "," | ":" | "?" { return none }
  remainder = unicode.trim(@before.first_bytes(mark.start))
  if @before.has('?') or @after.has('?') { remainder + "?" } else { remainder }
}

// A question's closing "please" is dropped, as it is without options.
fn is_closing(rest: [Token]) -> Bool {
  size = rest.size - if key_at(rest, rest.size - 1) is "?" | "." { 1 } else { 0 }
  tokens.key_of(rest.first_items(size)) is "" | "please" | ", please"
}
