// The record of one hiding of a post. A hidden post's words are saved here and nowhere else, apart
// from earlier quotes of it, which saved_quote.stet keeps from being read.
import server/private_rows { Private }
import server/saved_state { Tx }
import server/store
import ../share/content { Content, is_filled }
import ../share/marks { Marks }

pub type Note = Text where is_filled(it, 500), "Tell the author why, in up to 500 characters."

pub type Outcome = returned | approved | lifted | deleted

pub type Stage = with_author | in_review(repair: Content) | closed(Outcome)

pub type Queue = with_author | in_review | settled

pub table Stage.queue(self) -> Queue {
  :with_author  => :with_author
  :in_review(_) => :in_review
  :closed(_)    => :settled
}

pub type Step = changed_marks | repaired(Content) | declined(Note) | closed(Outcome)

pub data Event { by_id: Text, at: Moment, step: Step }

// `history` is what has happened since the post was hidden, oldest first.
pub data Case {
  post_id: Text,
  moderator_id: Text,
  opened: Moment,
  original: Content,
  marks: Marks,
  stage: Stage = :with_author,
  history: List<Event> = [],
}

// Its owner is the post's author.
pub type PrivateCase = Private<Case>

// Any query can read these, so they have none of a case's words.
pub data CaseIndexes {
  author: store.Index<Text>,
  to_fix_by: store.Index<Text>,
  queue: store.Index<(Text, Moment)>,
}

pub CaseIndexes is store.Indexes<Text, PrivateCase> {
  fn add_keys(edit self, _id: Text, stored: PrivateCase) {
    case = stored.read_for_index(@queue)
    @author.add(stored.owner)
    if case.stage == :with_author { @to_fix_by.add(stored.owner) }
    @queue.add((case.stage.queue().name, case.changed()))
  }
}

pub fn Case.changed(self) -> Moment { @history.last()?.at else @opened }

// A repair that nobody has answered is replaced by the next, so an author can't grow a case without
// limit.
pub fn Case.record(edit self, tx: Tx, step: Step) {
  if step is :repaired(_) and @history.last()?.step is some(:repaired(_)) { _ = @history.pop() }
  @history.push(Event { by_id: tx.user_id, at: tx.now, step })
  match step {
    :changed_marks => {}
    :repaired(content) => @stage = :in_review(content)
    :declined(_) => @stage = :with_author
    :closed(outcome) => @stage = :closed(outcome)
  }
}
