// Splits a question, an option or an answer into parts that can be compared, whatever their case
// and spacing.

import unicode
import ./lexicon
import ./words { Word }

// A word or a punctuation mark, the key that it's compared by, and the bytes that it covers.
pub data Token { text: Text, key: Text, start: Size, end: Size }

pub fn of(text: Str) -> List<Token> {
  var tokens = List<Token>(), start: Size = 0
  for (at, c) in unicode.char_indices(text) {
    if not (c.is_space() or is_mark_at(text, at)) { continue }
    end = at + c.utf8_size()
    if start < at { tokens.push(token(text, start, at)) }
    if not c.is_space() { tokens.push(token(text, at, end)) }
    start = end
  }

  if start < text.size { tokens.push(token(text, start, text.size)) }
  tokens
}

fn token(text: Str, start: Size, end: Size) -> Token {
  word = Word(between(text, start, end))
  Token { text: word.text, key: unicode.fold_full(word.key), start, end }
}

// The text from one token's edge to another's.
pub fn between(text: Str, start: Size, end: Size) -> Str {
  text.first_bytes(end).last_bytes(end - start)
}

// Whether a mark stands by itself. It doesn't in "1,500", "9:30" or "example.com".
fn is_mark_at(text: Str, at: Size) -> Bool {
  match text.get(at) {
    some('?') => true
    some(',') => not (digits_after(text, at) == 3 and text.get(at - 1) is some('0'..='9'))
    some(':') => digits_after(text, at) == 0 or text.get(at - 1) is not some('0'..='9')
    some('.') => text.get(at + 1) is not some('0'..='9' | 'a'..='z' | 'A'..='Z')
    else => false
  }
}

fn digits_after(text: Str, at: Size) -> Int {
  var count = 0
  while count < 4 and text.get(at + 1 + count) is some('0'..='9') { count += 1 }
  count
}

// Returns "" for a position where there's no token.
pub fn key_at(phrase: [Token], at: Int) -> Str {
  if 0 <= at < phrase.size { phrase[at].key } else { "" }
}

// Two phrases have the same words if this is the same for both.
pub fn key_of(phrase: [Token]) -> Text { phrase.map(token => token.key[..]).join(" ") }

// The "A" of "A or B" isn't an article, since it's the whole of its phrase.
pub fn has_article(phrase: [Token]) -> Bool {
  phrase.size > 1 and lexicon.articles.has(phrase[0].key)
}
