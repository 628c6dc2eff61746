// Splits a question into words, and puts words back together.

import unicode
import ../terms
import ./contractions
import ./country

// The text is the word as it was written, and the key is the spelling that it's looked up by. A
// word is marked if it holds the answer's place, and one that replaces it isn't. See slots.stet.
pub data Word { text: Text, key: Text, is_answer: Bool = false }

pub fn Word.new(text: Str) -> Word {
  claim result.text == text

  Word { text, key: key_of(text) }
}

fn key_of(text: Str) -> Text {
  // In lower case, these abbreviations would be taken for pronouns.
  if text == "IT" or country.is_in_capitals(text) { return text }
  var key = ""
  for c in text.chars { key.push_char(plain(c)) }
  key
}

// Keyboards differ in what they give for an apostrophe.
fn plain(c: Char) -> Char {
  if c is '’' | '‘' | 'ʼ' | '´' | '`' { '\'' } else { c.lower_ascii() }
}

// Whether a word begins with a capital or a digit, as a name or a number does.
pub fn Word.is_label(self) -> Bool {
  @text.chars.first() is some(c) and (unicode.is_upper(c) or c.is_digit())
}

// Whether a word begins with a digit, as "12", "2nd" and "5pm" do.
pub fn is_figure(key: Str) -> Bool { key.get(0) is some('0'..='9') }

pub fn is_letter_or_digit(c: Char) -> Bool { unicode.is_letter(c) or unicode.is_digit(c) }

// Cuts a text into its rows of the characters that pass a test, and drops whatever is between them.
pub fn parts_of(text: Str, is_inside: fn(Char) -> Bool) -> List<Str> {
  var parts = unicode.split_where(text, c => not is_inside(c))
  parts.retain(part => not part.is_empty())
  parts
}

// Tests each row of letters and digits in a word, in lower case, such as the two in "Any/all".
pub fn Word.has_part(self, matches: fn(Str) -> Bool) -> Bool {
  // Most words are one such row already, and are quicker to test as they are.
  if @key.bytes.all(byte => byte is 'a'..='z') { return matches(@key) }
  parts_of(@key.lower_ascii(), is_letter_or_digit).any(part => matches(part))
}

// Whether a word is this one, or ends in it after a mark, as "nut-free" ends in "free".
pub fn Word.ends_in(self, part: Str) -> Bool {
  @key.strip_suffix(part) is some(start)
    and not (start.chars.last() is some(c) and unicode.is_letter(c))
}

// Each step from a question to its statement claims to keep its words positive, apart from the one
// negation that a denial adds.
pub spec fn Word.is_positive(self) -> Bool { terms.negations_in(@text) == 0 }

pub spec fn are_positive(phrase: [Word]) -> Bool {
  every word in phrase { word.is_positive() }
}

pub spec fn negations_among(phrase: [Word]) -> Int {
  phrase.sum(word => terms.negations_in(word.text))
}

pub fn set_of(list: Str) -> Set<Text> {
  var set = Set<Text>()
  for word in list.words() { set.add(word) }
  set
}

// Returns "" for a position where there's no word, so that a rule can look at a word's neighbors.
pub fn key_at(words: [Word], at: Int) -> Str {
  if 0 <= at < words.size { words[at].key } else { "" }
}

// Splits at spaces. A comma that ends a word becomes a word of its own.
pub fn split(text: Str) -> List<Word> {
  var words = List<Word>()
  for part in unicode.words(text) {
    if part.size > 1 and part.strip_suffix(",") is some(bare) {
      words.push(Word(bare))
      words.push(Word(","))
    } else {
      words.push(Word(part))
    }
  }

  words
}

pub fn Word.follows_space(self) -> Bool { @text != "," }

pub fn join(words: [Word]) -> Text {
  claim every byte: u8 {
    if words.any(word => word.text.has(byte)) { result.has(byte) }
  }

  claim terms.negations_in(result) == negations_among(words)

  var text = ""
  for at, word in words {
    invariant terms.negations_in(text) == negations_among(words[..at])
    invariant at > 0 or text.is_empty()

    proof terms.negations_add_up(text, ' ', word.text)
    proof terms.negations_add_up(text, ',', "")

    if at > 0 and word.follows_space() { text.add(" ") }
    text.add(word.text)
  }

  text
}

// Returns the words of a question, with contractions such as "what's" spelled out. Returns none if
// it has a quotation, an aside or a second sentence, whose words mustn't be moved or changed.
pub fn of_question(question: Str) -> List<Word>? { of_written(split(question.trim_suffix("?"))) }

// The same for a question that has an answer between its two parts.
pub fn of_answered(before: Str, answer: Str, after: Str) -> List<Word>? {
  of_written(split(before) + of_answer(answer) + split(after.trim_suffix("?")))
}

pub fn of_answer(answer: Str) -> List<Word> {
  split(answer).map(word => Word { ..word, is_answer: true })
}

fn of_written(written: [Word]) -> List<Word>? {
  var words = List<Word>()
  for at, word in written {
    if interrupts(word.text) { return none }
    (stem, ending) = word.key.cut('\'')
    if ending is some(short) and spelled_out(stem, short) is some(long) {
      if long == "is" and contractions.may_be_has(stem, written[at + 1..]) { return none }
      words.push(Word(word.text.first_bytes(stem.size)))
      words.push(Word(long))
    } else {
      words.push(word)
    }
  }

  // A closing "please" has no place in a statement.
  if key_at(words, words.size - 1) == "please" {
    words.truncate(words.size - if key_at(words, words.size - 2) == "," { 2 } else { 1 })
  }

  if words.is_empty() or key_at(words, words.size - 1) == "," { none } else { words }
}

table spelled_out(stem: Str, ending: Str) -> Str? {
  "what" or "who" or "where" or "when" or "how" or "why" | "s" => "is"
  "i"                                     | "m"                => "am"
  "you" or "we" or "what" or "who"        | "re"               => "are"
  "you" or "we" or "i"                    | "ve"               => "have"
  "you" or "we" or "i" or "what" or "who" | "ll"               => "will"
  _                                       | _                  => none
}

fn interrupts(word: Str) -> Bool {
  word.chars.any(c => c is '?' | '!' | ';' | '"' | '“' | '”' | '‘' | '(' | ')' | '[' | ']' | '—')
    or word.chars.any(c => c is '？' | '！')
    or word is "-" | "–" | "/" | "y/n" | "Y/N"
    or word.starts_with("'")
    or word.ends_with(":")
    or (word.ends_with(".") and not is_abbreviation(word))
}

const abbreviations = set_of("mr mrs ms dr prof st ave rd jr sr inc ltd co corp etc")

// Whether a word's final full stop belongs to the word, as in "Dr.", "p.m." or the initial "J.".
pub fn is_abbreviation(word: Str) -> Bool {
  stem = word.strip_suffix(".") else return false
  abbreviations.has(stem.lower_ascii())
    or stem.split('.').all(part => part.size == 1 and part[0].is_letter())
}

const negations = set_of("""
  no not never none nobody noone nothing nowhere neither nor cannot hardly scarcely barely
  aint arent cant couldnt darent didnt doesnt dont hadnt hasnt havent isnt mightnt mustnt neednt
  oughtnt shant shouldnt wasnt werent wont wouldnt
  """)

// Counts the negative words in a text, even those in a compound such as "no-one".
pub fn negation_count(text: Str) -> Int {
  claim result == terms.negations_in(text)

  var spaced = ""
  for c in text.chars { spaced.push_char(plain_or_space(c)) }
  spaced.split(' ').list().count(word => is_negation(word))
}

fn plain_or_space(c: Char) -> Char {
  claim utf8_of(Int(result)) == terms.spelling(Int(c))

  if plain(c) == '\'' or unicode.is_letter(c) { plain(c) } else { ' ' }
}

// An apostrophe may also be a quotation mark, or join a verb on, as in "nobody's".
fn is_negation(word: Str) -> Bool {
  claim result == terms.is_negation(word)

  word.contains("n't") or word.split('\'').any(part => is_negative_word(part))
}

fn is_negative_word(word: Str) -> Bool {
  claim result == terms.is_negative_word(word)

  negations.has(word)
}
