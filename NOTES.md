# Notes

## Open questions
There are none.

## Rules that must always hold
1. My answer is repeated in my own words. Only a yes or a no is turned into something else, or "both", "all", "neither" or "none" to a listed choice.
2. Nothing is denied unless I said no, or "neither" or "none" to a listed choice. A denial has exactly one negation, and the statement of my yes has none.
3. If I skip a question, nothing is said on my behalf.
4. A negative question, or one that isn't understood, falls back. A question that falls back is repeated as it was asked, followed by my answer.
5. A statement keeps the question's tense, and speaks of me in the person that the caller chose.
6. My yes or no is never read back as saying more or less than I said where "any" may mean "whichever", in a declaration, or where the subject begins with "a", "an" or a number. README.md says where each of those is.
7. A statement of a choice says that I chose every option that I named, and nothing that I didn't pick. An answer that wasn't offered is never read back as a choice.
8. When my "one" or "1" takes a list's place, the statement never has a plural noun straight after it.
9. A finished sentence says what the plain one says, with the same words in the same order.
10. Nothing that I type or say crashes the form.
11. A program that adds the package as README.md says can build and call it, and gets the text and kind that the package's own tests expect.

## Other rules
These add to what README.md gives.

### Reading a question
- A negation counts anywhere in a question, even in "no-smoking" or "nobody's", or in one of its listed options.
- Each of ’ ‘ ʼ ´ and ` is read as an apostrophe, though a question with ‘ falls back, as if it had a quotation.
- A question falls back if it has a quotation, brackets, "y/n" or a second question. That's known by a question mark, or by what follows a comma, "and", "or" or "but", as in "and do you drink" or "and for how long". Whatever follows "if so" or "if yes" counts as one too, with or without a comma, unless it's a condition such as "if so required". A closing "please" is dropped.
- A question word's "'s" is read as "is". Where a participle shows that it may be "has", as in "Who's already paid?" or "Where's he been?", the question falls back.
- "Above" or "below" belongs to the subject when all that follows it is one of "correct", "accurate", "complete", "right" or "true": "The information above is correct." Otherwise it doesn't: "Your temperature is above normal."
- After a form of "be", a question falls back if a word that's listed both as a noun and as a verb in "-ing" comes straight after the subject's noun, and either ends the question or comes before an article or a possessive. The words are "booking", "building", "meeting", "parking", "rating", "reading", "setting", "shipping", "shopping" and "spending".
  - A noun after "of" counts as the subject's noun there only where the word in "-ing" would otherwise end the subject, before an article or a possessive. So "Is the quality of the product meeting your needs?" falls back, and "What is the date of your hotel booking?" gives a statement.
  - Such a word is a verb in "How many cars are parking?", "Which child is parking?" and "Who is parking?", and a noun in "How much is parking?".
- After a form of "be", a question falls back if its verb in "-ing" may be a part of the subject, because a participle closes it: "Is the person driving the car insured?". It doesn't where that participle goes with the words before it, as in "getting married", "getting the car repaired" or "driving the car you rented". "Is the car parked in the garage insured?" falls back too.
- A question that asks for a noun falls back if its subject is a person "of" something, and a listed verb in "-ing" follows that isn't also listed as a noun: "What is the owner of the car eating?" or "Who is the owner of the car driving the van?". Only some twenty nouns are known to be persons.
- "Like" after a noun may be a verb or a preposition, so "Does your son like tea?" and "Would your guest like a wake-up call?" fall back. It's a preposition where a word that can only be a verb follows its noun, as in "Do guests like Ann arrive late?".
- A question falls back if a pronoun that has to change is in doubt, or is joined to another word, as in "you/your family".
- The words that would hide who's who count inside others too, as in "you're", "he's", "his/her" and "US-BASED".

### Reading an answer
- A yes or a no to a question such as "how many" falls back. Without options, so does any other answer to a yes-or-no question, even "tea" to "tea or coffee".
- An answer falls back if it evades the question ("skip", "I'd rather skip this one", "next question", "maybe", "n/a"), has a negation ("not sure", "none"), or is a sentence already. A sentence is known by a pronoun at its start or a verb such as "is" or "would", and after "what happened" by other verbs too. But "nothing", "nobody", "no one" and "never" are used where they fit, and a sentence can answer "why".
- An answer's closing full stop is dropped, unless it's an abbreviation's, as in "5 p.m.".

### Wording a statement
- "Do", "does" or "did" stays where a verb that isn't listed would have to change, or where a word such as "and", "&" or "then" may join a second verb: "You did juggle."
- In a "where" question, an "in" or "on" straight after a form of "check", "sign", "send", "turn", "pay", "bring" or "try" stays beside its verb, and the place comes after the words that follow: "You checked in your bags at the airport." Like any place, it still comes before a closing "yesterday" or an inner clause. Where the question asks about an earlier verb, the place stays with that one: "You went to the airport to check in your bags."
- Where a form of "be" is the main verb, a closing "on" isn't said twice, whatever the question word, and even if the answer brings its own: "Your appointment is on Friday." It stays before any other answer ("The show is on at 5pm."), and where it's another verb's ("It is switched on on Friday.").
- A counted noun agrees with its number ("one room"), and isn't repeated if the answer has it. An answer that counts something else falls back.
- "Old", "late", "tall" and the like follow an answer that ends in one of their units: "six months old". With another unit, as in "9pm" for "how late", the answer falls back.

### What a yes or a no says
- A no doesn't say more than it meant. "Must you leave?" gives "You need not leave", and a no to "might you" or "is everyone" falls back. So does "nobody", "nothing" or "never" after "must" or "might".
- The words around an "any" that may mean "whichever" count by their spelling, so the month of May does, and so do "O.K.", "anyone's" and "able/willing". Where such an "any" begins the subject, a yes also falls back if it would change another "any" in that subject.
- A declaration's words count by their spelling too, so "admit/deny" and "nut-free of" do, and "committed to" doesn't. A no turns its "some" into "any", unless it's a promise's too.
- At the start of a subject, "50%" and "two-thirds of" count as numbers, and "one-way", "2nd" and "24-hour" don't.

### Matching an answer to the options
- An answer is only taken for several options if it isn't one, and if it names each of them once.
- The rule on an option's leading "a" holds for either case of that letter, whether or not the question lists the options, and for each of several picks.
- A sentence drops the courtesy and the stop, unless they're the option's own, as in "a note of thanks" or "5 p.m.".
- Every answer falls back if one answer would match two of the options. A skip is still a skip.
- A question lists its options if they stand in it in a row, in order, as whole words in any case, with only commas, "or" and articles between them. If they do so twice, it falls back. "Tea-cake", "1,500" and "9:30" are one word each.
- Where the question doesn't list them, a picking answer is restated as it is without options.
- Where the list closes a question that begins with a question word, or with a preposition and one, after a comma, a colon or a question mark, it's left out. A picking answer is restated as it is without options for what remains, with a full stop if the whole question had a question mark. A list elsewhere in such a question falls back.

### A yes-or-no question that lists its options
- The answer takes the list's place. It's worded as a yes to that shorter question would be, and falls back if that would.
- The answer's own article replaces the question's. Without one, it takes that of the first option it names, or else shares one that stands before the list. For a later option, a shared "a" or "an" is "an" before a vowel letter, and "a" otherwise.
- The answer's words never change, so "does" or "did" stays where its verb would have to, and its "any" stays too. It falls back if they'd change in another way, or be parted.
- The "I" of "type I" isn't a pronoun for either party, and nor is "US", unless the question spells it "us". That holds for a closing list too.
- A pick, "both" or "all" falls back if an "or" stands next to the list, or "either" before it, since "You would like tea or both." doesn't say what I chose.
- "Both" needs exactly two options. It and "all" put "and" for the list's "or". A no, "neither" or "none" gives what a no gives without options.
- An option comes before "both" or "all", so "both" picks the last of "tea, coffee or both". A yes or a no picks nothing, but the letter "Y" or "N" does, as in "row M or N", unless the options have both a yes and a no.
- Where the list is in the subject, only a single pick gives a sentence.
- The rule on a pick of "one" or "1" is for a single pick, in any case and with any leading article. Its noun becomes singular as it would after "how many". If no word before the next small word looks plural, nothing changes.
  - A small word is a preposition, a determiner, a conjunction, a pronoun, a question word, a comma, or an adverb such as "usually" that doesn't begin a phrase like "fully furnished". "Have" and "is" aren't small words.
  - "Was", "upstairs", "perhaps" and the like don't look plural. A plural that "how many" would leave as one falls back: "years'", "sons-in-law" or "beds/cots".
  - Before the list, a form of "be" is a known verb, and "up", "down", "off" and "out" are prepositions. "US" and "IT" in capitals aren't pronouns.
  - An inner clause's "there" counts as the subject too, so "Do you think there are one or two drivers?" falls back. Its other subjects don't count.
