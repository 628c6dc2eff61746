// Every verb in the list, with its forms spelled out by hand, so that no rule is shared with the
// code.

import ./helpers { said }

// Each entry is the base, the third person singular, the past, and the participle if that differs.
pub const conjugations: List<List<Text>> = """
  accept accepts accepted, add adds added, agree agrees agreed, allow allows allowed,
  answer answers answered, apologize apologizes apologized, appear appears appeared,
  apply applies applied, arrive arrives arrived, ask asks asked, attend attends attended,
  become becomes became become, begin begins began begun, belong belongs belonged,
  board boards boarded, book books booked, borrow borrows borrowed, break breaks broke broken,
  bring brings brought, build builds built, buy buys bought, call calls called,
  cancel cancels canceled, carry carries carried, catch catches caught, change changes changed,
  charge charges charged, check checks checked, choose chooses chose chosen, clean cleans cleaned,
  close closes closed, collect collects collected, come comes came come, commute commutes commuted,
  complain complains complained, complete completes completed, confirm confirms confirmed,
  consent consents consented, contact contacts contacted, contain contains contained,
  continue continues continued, cook cooks cooked, cost costs cost, cover covers covered,
  cut cuts cut, damage damages damaged, dance dances danced, declare declares declared,
  deliver delivers delivered, depart departs departed, die dies died, disagree disagrees disagreed,
  do does did done, draw draws drew drawn, drink drinks drank drunk, drive drives drove driven,
  drop drops dropped, earn earns earned, eat eats ate eaten, email emails emailed, end ends ended,
  enjoy enjoys enjoyed, enter enters entered, exercise exercises exercised, exist exists existed,
  expect expects expected, expire expires expired, fail fails failed, fall falls fell fallen,
  feel feels felt, find finds found, finish finishes finished, fit fits fit, fix fixes fixed,
  fly flies flew flown, forget forgets forgot forgotten, get gets got, give gives gave given,
  go goes went gone, graduate graduates graduated, grow grows grew grown, happen happens happened,
  hate hates hated, have has had, hear hears heard, help helps helped, hire hires hired,
  hit hits hit, hold holds held, hope hopes hoped, hurry hurries hurried, hurt hurts hurt,
  include includes included, install installs installed, intend intends intended,
  invite invites invited, join joins joined, keep keeps kept, know knows knew known,
  land lands landed, last lasts lasted, laugh laughs laughed, learn learns learned,
  leave leaves left, lend lends lent, like likes liked, listen listens listened, live lives lived,
  log logs logged, look looks looked, lose loses lost, love loves loved, make makes made,
  manage manages managed, marry marries married, mean means meant, meet meets met,
  miss misses missed, move moves moved, name names named, need needs needed,
  notice notices noticed, occur occurs occurred, offer offers offered, open opens opened,
  order orders ordered, owe owes owed, own owns owned, pack packs packed, park parks parked,
  participate participates participated, pass passes passed, pay pays paid, pick picks picked,
  plan plans planned, play plays played, practice practices practiced, prefer prefers preferred,
  provide provides provided, purchase purchases purchased, put puts put, quit quits quit,
  rain rains rained, rate rates rated, read reads read, receive receives received,
  recommend recommends recommended, register registers registered, relocate relocates relocated,
  remain remains remained, remember remembers remembered, renew renews renewed, rent rents rented,
  replace replaces replaced, reply replies replied, report reports reported,
  request requests requested, require requires required, reserve reserves reserved,
  reside resides resided, respond responds responded, retake retakes retook retaken,
  retire retires retired, return returns returned, ride rides rode ridden, rise rises rose risen,
  run runs ran run, save saves saved, say says said, see sees saw seen, select selects selected,
  sell sells sold, send sends sent, serve serves served, set sets set, share shares shared,
  ship ships shipped, shop shops shopped, show shows showed shown, sign signs signed,
  sing sings sang sung, sit sits sat, sleep sleeps slept, smile smiles smiled, smoke smokes smoked,
  snore snores snored, snow snows snowed, speak speaks spoke spoken, spend spends spent,
  stand stands stood, start starts started, stay stays stayed, steal steals stole stolen,
  stop stops stopped, store stores stored, study studies studied, submit submits submitted,
  suffer suffers suffered, support supports supported, swim swims swam swum, take takes took taken,
  talk talks talked, teach teaches taught, tell tells told, text texts texted,
  think thinks thought, travel travels traveled, try tries tried, turn turns turned,
  understand understands understood, update updates updated, use uses used, visit visits visited,
  vote votes voted, wait waits waited, wake wakes woke woken, walk walks walked, want wants wanted,
  watch watches watched, wear wears wore worn, weigh weighs weighed, win wins won,
  wish wishes wished, work works worked, write writes wrote written
  """.split(',')
  .map(entry => entry.words().map(word => Text(word)))

test "every listed verb takes its question's tense" {
  for forms in conjugations {
    [base, third_singular, past, ..] = forms else panic("{forms} lacks a form")
    expect said("Do you {base}?", "yes") == "You {base}."
    expect said("Do you {base}?", "yes", :third(:she)) == "She {third_singular}."
    expect said("Did you {base}?", "yes", :first) == "I {past}."
    expect said("Did you ever {base}?", "no") == "You never {past}."
    expect said("Why did you {base} it?", "for fun") == "You {past} it for fun."

    // "Who did the room" reads like the start of "who did the room suit".
    if base == "do" { continue }
    expect said("Who {third_singular} the room?", "Al and Jo") == "Al and Jo {base} the room."
    expect said("Who {past} the room?", "Ann") == "Ann {past} the room."
  }
}

test "a verb that isn't listed isn't guessed at" {
  verb = each("juggle", "seek", "strive", "regret", "deny", "bleed")
  expect said("Did you {verb}?", "yes") == "You did {verb}."
  expect said("Do you {verb}?", "yes", :third(:he)) == "He does {verb}."
}

test "a verb that the statement adds takes the question's tense" {
  expect said("Had you a car?", "yes") == "You had a car."
  expect said("Had you a car?", "no") == "You did not have a car."
  expect said("Has she a car?", "no") == "She does not have a car."
  expect said("How many people were in it?", "four") == "There were four people in it."
  expect said("How many people were in it?", "one") == "There was one person in it."
}
