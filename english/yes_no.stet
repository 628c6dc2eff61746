// Questions that are answered by yes or no.

import ./clauses
import ./viewpoint { Person }
import ./words { Word }

pub fn statement(question: [Word], is_yes: Bool, person: Person) -> List<Word>? {
  clause = try viewpoint.retold(try clauses.of_inverted(question), person)
  if is_yes { clause.affirmed() } else { clause.denied() }
}
