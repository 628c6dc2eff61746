# Reviews

## 2027-01-09, of commit 780a124
I added the package to a separate program, and tried about 950 pairs from medical, insurance and booking forms: yes and no, each question word, choices, every person and finished sentences, with odd case and punctuation. I also tried the gaps that README.md and NOTES.md name, and questions, answers and option lists of 20,000 words. Nothing panicked, the slowest call took under 3 s, and no proved rule was broken. Finishing a sentence did as its ticket says, apart from open question 1 in NOTES.md.

### Bugs, worst first
Each came back as a statement, a confirmation or a denial, so the caller gets no warning. A fallback would be right for any of them. The person is the second unless another is given, and options are in square brackets.

1. **A yes to "any" that means "all" is read back as only "some".** In the first person, with "yes":
   - "Are you free from any infectious disease?" gives "I am free from some infectious disease." It should keep "any", since I said that I have none. So should "Is the food free from any nuts?" ("The food is free from some nuts.", in the second person) and "Do you deny any wrongdoing?" ("I deny some wrongdoing."). README.md warns that "any" may be misread, but these take back the declaration that the form asked for.
   - "Do you guarantee to pay for any damage?" gives "I guarantee to pay for some damage." NOTES.md says that the terms of a promise aren't reworded, and the same question with "agree" falls back. "Commit to", "pledge to", "swear to" and "Do you release us from any claims?" go wrong too.
2. **A no to "one of" is read back as if it were about just one of them.** "Has one of your parents had cancer?" with "no", in the first person, gives "One of my parents has not had cancer." I said that neither has, and this suggests that the other did. "Is one of the drivers under 25?" gives "One of the drivers is not under 25.", and "Has a family member had cancer?" gives "A family member has not had cancer." They should say "none" or "no", as "Is anyone injured?" does.
3. **A choice gains a letter that I never said.** "Is your blood group A negative or O negative?" [A negative; O negative] with "negative" gives "Your blood group is A negative." It should fall back, since that answer fits both options (rules 9 and 10). NOTES.md lets an answer leave out an article, but this "A" isn't one.
4. **A choice names things that I didn't pick, if the question lists more than the options do,** as when a dish has run out. In the first person, "Do you want beef, chicken or fish?" [chicken; fish] with "fish" gives "I want beef, fish." "Do you want beef, chicken, fish or tofu?" [beef; chicken] with "chicken" gives "I want chicken, fish or tofu." By rule 9, they should name only the fish and only the chicken.
5. **The answer is said of the wrong verb, which states a different fact.** In the first person:
   - "When did you report that the car was stolen?" with "Monday" gives "I reported that the car was stolen on Monday." Monday is the day of the report, and this reads as the day of the theft. "When did you learn that he had died?" and "When did you notice the card was missing?" go the same way.
   - "Who do you want to inherit?" with "my son" gives "I want to inherit my son.", for "I want my son to inherit." "Who do you want to win?" with "Ann" gives "I want to win Ann.", and "How many guests do you expect to come?" with "50" gives "I expect to come 50 guests."
6. **A change of person spoils other words** (rule 5).
   - In the first person, "do you pay us taxes" with "yes" gives "I pay you taxes", and "do you have a valid us driver's license" gives "I have a valid you driver's license". The country should stay, as it does in "do you have a valid us visa".
   - As "she", "Do you confirm that you were born here and live here?" with "yes" gives "She does confirm that she was born here and live here." It should be "lives".
7. **Everyday questions come out garbled.** README.md allows that of unusual ones.

| Question | Answer | Gives | Should give |
|-|-|-|-|
| How much is your house worth? | $300,000 | My house worth is $300,000. (first person) | My house is worth $300,000. |
| How much do you owe Bank of America? | $500 | You owe Bank $500 of America. | You owe Bank of America $500. |
| How much older is your brother? | 2 years | Your brother is 2 years of older. | Your brother is 2 years older. |
| How long ago did you quit? | about 2 years | You quit about 2 years. | You quit about 2 years ago. |
| Which arm did you break? | left | You broke left. | You broke the left arm. |
| Is it still or sparkling? [still; sparkling] | neither | It is no longer or sparkling. | It is not still or sparkling. |

### For the owner to decide
README.md or NOTES.md allows each of these, but it could hurt a user.
- **Should "your" count when the third person hides who's who?** As "he", "Did he hit your child?" with "yes" gives "He hit his child.", which can be read as accusing whoever answered. As "she", "Did she take your passport?" gives "She took her passport." NOTES.md has this exception, but README.md only names "him" and "them".
- **Is a wrong guess at the subject acceptable where it reads as another fact?** "Is the meal gluten free?" with "yes" gives "The meal gluten is free.", and "Is your home wheelchair accessible?" gives "Your home wheelchair is accessible." "Is your injury work related?" and "Have the items ordered arrived?" go wrong too. The shape is common on forms.
- **Should a decimal comma join two picks?** "Is the dose 1, 2 or 5 mg?" [1; 2; 5] with "2,5" gives "The dose is 2,5 mg.", which reads as a dose that wasn't offered. "2.5" falls back.
- **Should a voice command or an unlisted refusal become a statement?** "What is your name?" with "stop", "go back" or "repeat that" gives "Your name is stop." and so on. "What is your religion?" with "rather keep that private" is taken as an answer too.
- **Should a unit or a general "any" be changed?** README.md's own examples still stand: "1 or 2 Mbps" gives "1 Mbp", and a yes to "Do you take any card?" gives "You take some card."
- **Should a later option always share the first one's article?** "Are you a student or retired?" [student; retired] gives "I am a retired." in the first person, and "Do you live in the UK or France?" [UK; France] gives "You live in the France." The caller has to know to put the article in the first option.
- **Should a question's own address or code get a capital?** Finished, "is x7kq your code" with "yes" gives "X7kq is your code.", and "ann@example.com" becomes "Ann@example.com". That's the harm for which an answer is spared its capital.
