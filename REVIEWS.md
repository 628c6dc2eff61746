# Reviews
Each review is of the commit that it names. Bugs 1 to 4 of the first and bug 1 of the second now fall back, within the limits that README.md gives. The owner has chosen to leave the rest as built.

## 2027-01-09, of commit 780a124
I added the package to a separate program, and tried about 950 pairs from medical, insurance and booking forms: yes and no, each question word, choices, every person and finished sentences, with odd case and punctuation. I also tried the gaps that README.md and NOTES.md name, and questions, answers and option lists of 20,000 words. Nothing panicked, the slowest call took under 3 s, and no proved rule was broken. Finishing a sentence did as its ticket says, apart from open question 1 in NOTES.md.

### Bugs, worst first
Each came back as a statement, a confirmation or a denial, so the caller gets no warning. A fallback would be right for any of them. The person is the second unless another is given, and options are in square brackets.

1. **A yes to "any" that means "all" is read back as only "some".** In the first person, with "yes":
   - "Are you free from any infectious disease?" gives "I am free from some infectious disease." It should keep "any", since I said that I have none. So should "Is the food free from any nuts?" ("The food is free from some nuts.", in the second person) and "Do you deny any wrongdoing?" ("I deny some wrongdoing."). README.md warns that "any" may be misread, but these take back the declaration that the form asked for.
   - "Do you guarantee to pay for any damage?" gives "I guarantee to pay for some damage." NOTES.md says that the terms of a promise aren't reworded, and the same question with "agree" falls back. "Commit to", "pledge to", "swear to" and "Do you release us from any claims?" go wrong too.
2. **A no to "one of" is read back as if it were about just one of them.** "Has one of your parents had cancer?" with "no", in the first person, gives "One of my parents has not had cancer." I said that neither has, and this suggests that the other did. "Is one of the drivers under 25?" gives "One of the drivers is not under 25.", and "Has a family member had cancer?" gives "A family member has not had cancer." They should say "none" or "no", as "Is anyone injured?" does.
3. **A choice gains a letter that I never said.** "Is your blood group A negative or O negative?" [A negative; O negative] with "negative" gives "Your blood group is A negative." It should fall back, since that answer fits both options (rules 9 and 10). NOTES.md lets an answer leave out an article, but this "A" isn't one.
4. **A choice names things that I didn't pick, if the question lists more than the options do,** as when a dish has run out. In the first person, "Do you want beef, chicken or fish?" [chicken; fish] with "fish" gives "I want beef, fish." "Do you want beef, chicken, fish or tofu?" [beef; chicken] with "chicken" gives "I want chicken, fish or tofu." By rule 9, they should name only the fish and only the chicken.
5. **The answer is said of the wrong verb, which states a different fact.** In the first person:
   - "When did you report that the car was stolen?" with "Monday" gives "I reported that the car was stolen on Monday." Monday is the day of the report, and this reads as the day of the theft. "When did you learn that he had died?" and "When did you notice the card was missing?" go the same way.
   - "Who do you want to inherit?" with "my son" gives "I want to inherit my son.", for "I want my son to inherit." "Who do you want to win?" with "Ann" gives "I want to win Ann.", and "How many guests do you expect to come?" with "50" gives "I expect to come 50 guests."
6. **A change of person spoils other words** (rule 5).
   - In the first person, "do you pay us taxes" with "yes" gives "I pay you taxes", and "do you have a valid us driver's license" gives "I have a valid you driver's license". The country should stay, as it does in "do you have a valid us visa".
   - As "she", "Do you confirm that you were born here and live here?" with "yes" gives "She does confirm that she was born here and live here." It should be "lives".
7. **Everyday questions come out garbled.** README.md allows that of unusual ones.

| Question | Answer | Gives | Should give |
|-|-|-|-|
| How much is your house worth? | $300,000 | My house worth is $300,000. (first person) | My house is worth $300,000. |
| How much do you owe Bank of America? | $500 | You owe Bank $500 of America. | You owe Bank of America $500. |
| How much older is your brother? | 2 years | Your brother is 2 years of older. | Your brother is 2 years older. |
| How long ago did you quit? | about 2 years | You quit about 2 years. | You quit about 2 years ago. |
| Which arm did you break? | left | You broke left. | You broke the left arm. |
| Is it still or sparkling? [still; sparkling] | neither | It is no longer or sparkling. | It is not still or sparkling. |

### For the owner to decide
README.md or NOTES.md allows each of these, but it could hurt a user.
- **Should "your" count when the third person hides who's who?** As "he", "Did he hit your child?" with "yes" gives "He hit his child.", which can be read as accusing whoever answered. As "she", "Did she take your passport?" gives "She took her passport." NOTES.md has this exception, but README.md only names "him" and "them".
- **Is a wrong guess at the subject acceptable where it reads as another fact?** "Is the meal gluten free?" with "yes" gives "The meal gluten is free.", and "Is your home wheelchair accessible?" gives "Your home wheelchair is accessible." "Is your injury work related?" and "Have the items ordered arrived?" go wrong too. The shape is common on forms.
- **Should a decimal comma join two picks?** "Is the dose 1, 2 or 5 mg?" [1; 2; 5] with "2,5" gives "The dose is 2,5 mg.", which reads as a dose that wasn't offered. "2.5" falls back.
- **Should a voice command or an unlisted refusal become a statement?** "What is your name?" with "stop", "go back" or "repeat that" gives "Your name is stop." and so on. "What is your religion?" with "rather keep that private" is taken as an answer too.
- **Should a unit or a general "any" be changed?** README.md's own examples still stand: "1 or 2 Mbps" gives "1 Mbp", and a yes to "Do you take any card?" gives "You take some card."
- **Should a later option always share the first one's article?** "Are you a student or retired?" [student; retired] gives "I am a retired." in the first person, and "Do you live in the UK or France?" [UK; France] gives "You live in the France." The caller has to know to put the article in the first option.
- **Should a question's own address or code get a capital?** Finished, "is x7kq your code" with "yes" gives "X7kq is your code.", and "ann@example.com" becomes "Ann@example.com". That's the harm for which an answer is spared its capital.

## 2027-01-09, of commit 2907f56
The code hasn't changed since the review above, so its findings stand and aren't repeated. I tried about 750 more pairs from a separate program, where it hadn't looked: options that have a pronoun, a preposition with no object, people's names, titles, rates, percentages and 24-hour times. I ran most of them again with the question in upper, lower and title case, and with odd spaces and closing marks. I also tried lists of 3,000 options and new shapes of very long question. Nothing panicked, the slowest run took 0.1 s, and I saw no proved rule broken.

### Bugs, worst first
Each came back as a statement, a confirmation or a denial, and a fallback would be right for any of them. **The person is the first unless another is given.** Options are in square brackets.

1. **A pick that has "your" or "our" is read back as the other party's** (rules 5 and 9).
   - "Where should we send it, your office or our office?" [your office; our office] with "your office" gives "You should send it to your office." I picked my own office, and this names the asker's, which was the other option.
   - "Who was at fault, your driver or our driver?" [your driver; our driver] with "our driver" gives "our driver was at fault." I blamed the asker's driver, and this admits that it was mine.
   - "Which card should we charge, your Visa or your Amex?" [your Visa; your Amex] with "your Visa" gives "You should charge your Visa." It should fall back, as "Should we charge your Visa or your Amex?" does. Answering "my Visa" is no way round it, since that picks nothing.
2. **A question's "from", "for" or "with" is parted from the answer, so where I came from becomes where I went.** It happens when a time follows that word.
   - "Where did you travel from this morning?" with "Boston" gives "I traveled to Boston from this morning.", for "I traveled from Boston this morning." "Where are you moving from next month?" gives "I am moving from next month to Boston.", and "Where did you fly from yesterday?" goes the same way.
   - "Who did you pay for this morning?" with "Bob" gives "I paid Bob for this morning.", though Bob got no money. "Who did you eat with this morning?" gives "I ate Bob with this morning.", and "Who did you borrow from this year?" gives "I borrowed Bob from this year."
   - With no time too, "Where did you drive through?" with "Boston" gives "I drove through to Boston.", for "I drove through Boston."
3. **A no is read back as half a yes.**
   - "Do you skip your pills sometimes?" gives "I do not skip my pills sometimes.", which suggests that I usually skip them. I said that I never do. "Do you drink occasionally?" goes the same way, though "Do you sometimes smoke?" falls back.
   - "May it be cancer?" gives "It may not be cancer.", which leaves open what I ruled out. "Might it be cancer?" falls back.
   - "Did you still drive after drinking?" gives "I no longer drove after drinking.", which says that I used to. It should be "I did not drive after drinking."
4. **A time or an amount is read back as a different one.**
   - "When did you take your last dose?" with "1930" gives "I took my last dose in 1930.", and "When does your shift start?" with "0800" gives "My shift starts in 0800." Both are clock times, and need "at".
   - "How much tax do you pay?" with "20%" gives "I pay 20% of tax.", which makes a rate into a share of the bill. It should be "I pay 20% tax." Interest and a deposit go the same way.
   - "How much do you earn per month?" with "$50,000 a year" gives "I earn $50,000 a year per month." It should have only my rate, or fall back, as "20 a week" does to "How many cigarettes do you smoke a day?". Even "$2000 a month" to "How much do you earn a month?" gives "I earn $2000 a month a month."
   - "How long did you live there before you moved to Lima?" with "5 years" gives "I lived there before I moved to Lima for 5 years.", for "I lived there for 5 years before I moved to Lima." "How long did you wait before you called?" goes the same way. This is like bug 5 above, but for "how long" and "before".
5. **A person's name is taken for a verb or an adjective, even with its capital.** In the second person:
   - "Who has Ahmed paid?" with "Bob" gives "Bob has Ahmed paid.", which puts Bob in the payer's place. It should be "Ahmed has paid Bob.", as it is if he's spelled "Ahmad".
   - "How many pills has Jared taken?" with "two" gives "two pills have Jared taken.", and "Who is Ahmed married to?" with "Ann" gives "Ahmed married is to Ann." Mohammed, Fred, Mildred and Irving go wrong too.
   - "Is your name Ann White?" with "yes" gives "Your name Ann is White.", for "Your name is Ann White." Ann Green, Bob Reed and Ian Fleming go the same way.
6. **A change of person gives the wrong pronoun, or changes a name** (rule 5). With "yes":
   - "Did we treat you last year?" gives "You did treat I last year.", and "Has anyone denied you help?" gives "Someone has denied I help." Both need "me".
   - "Do you attend Our Lady of Lourdes?" gives "I attend your Lady of Lourdes.", and "Did you use the Contact Us form?" gives "I used the Contact you form." The names should stay.
7. **More everyday questions come out garbled.** In the first five, the second half of a noun is taken for the verb.

| Question | Answer | Gives | Should give |
|-|-|-|-|
| Who did your background check? | Acme | My background checked Acme. | Acme did my background check. |
| Who did your tax return? | Ann | My tax returned Ann. | Ann did my tax return. |
| Does your alcohol use worry you? | yes | My alcohol uses worry me. | My alcohol use does worry me. |
| Did the water damage affect the kitchen? | no | The water did not damage affect the kitchen. | The water damage did not affect the kitchen. |
| Did your hospital stay exceed 3 days? | yes | My hospital stayed exceed 3 days. | My hospital stay did exceed 3 days. |
| Is your member ID 12345? | no | My member is not ID 12345. | My member ID is not 12345. |
| How long has it been since you ate? | 5 hours | It has been since I ate for 5 hours. | It has been 5 hours since I ate. |
| Is this the worst pain yet? | yes | This is the worst pain already. | This is the worst pain yet. |

### For the owner to decide
README.md or NOTES.md allows each of these, but it could hurt a user.
- **Should "we" always be the asker alone?** A yes to "Can we meet on Friday?" gives "You can meet on Friday.", and one to "Do we have a deal?" gives "You have a deal." That "we" included me, and the sentence leaves me out.
- **Should a pick always take the words around its list?** "Do you want to hold or leave a message?" [hold; leave] with "hold" gives "I want to hold a message.", and "Do you want green tea or coffee?" [tea; coffee] with "coffee" gives "I want green coffee." The other way round, "Do you want to borrow 5 or 10 thousand?" [5; 10 thousand] with "5" gives "I want to borrow 5." The caller has to cut each option in just the right place, and nothing warns of a wrong cut.
- **Should a no to "do you know that…" repeat the fact?** "Did you know you were speeding?" gives "I did not know I was speeding.", and "Do you know that you owe us $500?" gives "I do not know that I owe you $500." The first reads as an admission, from someone who only said no.
