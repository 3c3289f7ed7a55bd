// The record of one hiding of a post. A hidden post's words are saved here and nowhere else.
import server/private_rows { Private }
import server/saved_state { Tx }
import ../share/content { Content, is_filled }
import ../share/marks { Marks }

pub type Note = Text where is_filled(it, 500), "Tell the author why, in up to 500 characters."

pub type Outcome = returned | approved | lifted

pub type Stage = with_author | in_review(repair: Content) | closed(Outcome)

pub type Step = changed_marks | repaired(Content) | declined(Note) | closed(Outcome)

pub data Event { by_id: Text, at: Moment, step: Step }

// `history` is what has happened since the post was hidden, oldest first.
pub data Case {
  post_id: Text,
  moderator_id: Text,
  opened: Moment,
  original: Content,
  marks: Marks,
  stage: Stage = :with_author,
  history: List<Event> = [],
}

// Its owner is the post's author.
pub type PrivateCase = Private<Case>

// A repair that nobody has answered is replaced by the next, so an author can't grow a case without
// limit.
pub fn Case.record(edit self, tx: Tx, step: Step) {
  if step is :repaired(_) and @history.last()?.step is some(:repaired(_)) { _ = @history.pop() }
  @history.push(Event { by_id: tx.user_id, at: tx.now, step })
  match step {
    :changed_marks => {}
    :repaired(content) => @stage = :in_review(content)
    :declined(_) => @stage = :with_author
    :closed(outcome) => @stage = :closed(outcome)
  }
}
