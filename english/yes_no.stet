// Questions that are answered by yes or no.

import ./clauses
import ./words { Word }

pub fn statement(question: [Word], is_yes: Bool) -> List<Word>? {
  clause = try clauses.of_inverted(question)
  if is_yes { clause.affirmed() } else { clause.denied() }
}
