// The query behind a case's screen, which only a post's author and the moderators can read.
// saved_case.stet has the record itself, and case_changes.stet changes it.
import server/backend { User }
import ../share/content { Content }
import ../share/marks { Mark }
import ./access
import ./account { name_of }
import ./saved_case { Case, Stage, Step }
import ./state { Post, State }
import ./topics

// The parts of a case that can change.
pub data Standing { id: Text, marks: List<Mark>, stage: Stage }

pub fn Standing.new(id: Str, case: Case) -> Standing {
  Standing { id, marks: case.marks, stage: case.stage }
}

pub data NamedEvent { by: Text, at: Moment, step: Step }

pub data CaseFile {
  standing: Standing,
  original: Content,
  has_quote: Bool,
  history: List<NamedEvent>,
  author: Text,
  is_mine: Bool,
  moderator: Text,
  opened: Moment,
  topic_id: Text,
  topic_title: Text,
  number: Int,
}

export query file(user: User, db: State, id: Text) -> CaseFile {
  (case, post) = access.case_and_post(db, user, id)
  CaseFile {
    standing: Standing(id, case),
    original: case.original,
    has_quote: db.quotes.has(case.post_id),
    history: case.history.map(it => NamedEvent {
      by: name_of(db, it.by_id),
      at: it.at,
      step: it.step,
    }),
    author: name_of(db, post.author_id),
    is_mine: access.is_author(user, post),
    moderator: name_of(db, case.moderator_id),
    opened: case.opened,
    topic_id: post.place.topic_id,
    topic_title: topic_title(db, case, post),
    number: post.place.number,
  }
}

// Whoever reads a case may read the title that was hidden with it.
pub fn topic_title(db: State, case: Case, post: Post) -> Text {
  case.original.title else topics.title_of(db, post.place.topic_id)
}
