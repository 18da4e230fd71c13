import ../rules/logic { Statement }
import ../rules/wording { phrases }
import ../session

// A statement in English, with its premises and its conclusion in the colors that they have in the
// table.
pub view Sentence(statement: Statement) {
  for at, phrase in phrases(session.vocabulary, statement) key at {
    <span class="as-{phrase.role.name}">{phrase.text}</span>
  }
}
