// What the server saves. Rows are held in memory, and each change is
// synced to a log on disk before the reply is sent.
part rules
part saved_quote

import server/members
import server/private_rows
import server/saved_state { Tx }
import server/store
import ../share/content { Content, is_filled }
import ../share/marks { Mark, first_missing, surviving }
import ../share/verdict { judge, may_have_phrase }
import ./roles { Role }
import ./saved_case { Case, CaseIndexes, PrivateCase }

// A form shows the message that follows each `where`.
pub type UserName = Text
  where not it.is_blank() and it.char_count() <= 100, "Enter a name of up to 100 characters."

pub const name_after_reset: UserName = "Member"

// A topic has the id of the post that opens it. `active` is when its latest post was written.
pub data Topic { active: Moment }

pub data TopicIndexes { active: store.Index<Moment> }

pub TopicIndexes is store.Indexes<Text, Topic> {
  fn add_keys(edit self, _id: Text, topic: Topic) { @active.add(topic.active) }
}

// Where a post stands in the forum. Each topic's posts are numbered from 1.
pub data Place { topic_id: Text, number: Int, written: Moment }

pub type Status = shown(Content) | hidden(case_id: Text) | deleted

pub type Revision = as_written | edited | repaired

// `version` goes up at each edit, and at each repair that's published.
pub data Post {
  author_id: Text,
  place: Place,
  status: Status,
  revision: Revision = :as_written,
  version: Int = 0,
}

// What every member may read of the post.
pub fn Post.content(self) -> Content? {
  if @status is :shown(content) { content } else { none }
}

pub data PostIndexes { topic: store.Index<Text> }

pub PostIndexes is store.Indexes<Text, Post> {
  fn add_keys(edit self, _id: Text, post: Post) { @topic.add(post.place.topic_id) }
}

pub type Complaint = Text where is_filled(it, 500), "Say what's wrong, in up to 500 characters."

pub data Report { at: Moment, complaint: Complaint }

// A case that's waiting for its author. `since` is when it was hidden or last declined.
pub data Wait { since: Moment, is_reminded: Bool = false }

pub data WaitIndexes { reminder: store.Due }

pub WaitIndexes is store.Indexes<Text, Wait> {
  fn add_keys(edit self, _id: Text, wait: Wait) {
    if not wait.is_reminded { @reminder.add(wait.since + 72h) }
  }
}

// The hour after a moderator's "work waiting" mail, in which they get no other.
pub data QuietHour { began: Moment }

pub data QuietHourIndexes { end: store.Due }

pub QuietHourIndexes is store.Indexes<Text, QuietHour> {
  fn add_keys(edit self, _id: Text, hour: QuietHour) { @end.add(hour.began + 1h) }
}

pub type State {
  // By user id. Show these to others, and not email addresses.
  pub names: store.Table<Text, UserName> = store.Table(),
  pub topics: store.Table<Text, Topic, store.InMemory, TopicIndexes> = store.Table(),
  pub posts: store.Table<Text, Post, store.InMemory, PostIndexes> = store.Table(),
  pub cases: store.Table<Text, PrivateCase, store.InMemory, CaseIndexes> = store.Table(),
  pub reports: store.Table<(Text, Text), Report> = store.Table(),  // by post and reporter
  pub quotes: store.Table<Text, Quote> = store.Table(),  // by the id of the reply that has it

  // When each member sent what they did lately, oldest first, by user id and `Allowance`.
  pub sent: store.Table<(Text, Text), List<Moment>, store.Unsaved> = store.Table(),

  // "Email me about moderation", by user id. It's on for anyone who has no row.
  pub mail_switches: store.Table<Text, Bool> = store.Table(),

  // By case id. A case that began to wait before this table existed has no row.
  pub waits: store.Table<Text, Wait, store.InMemory, WaitIndexes> = store.Table(),

  // When a post joined a moderator's lists, until they're mailed about it. By moderator and post.
  pub arrivals: store.Table<(Text, Text), Moment> = store.Table(),

  // By moderator.
  pub quiet_hours: store.Table<Text, QuietHour, store.InMemory, QuietHourIndexes> = store.Table(),
}

pub State is store.Tables

// A change that keeps to this can't have copied a private word to where others may read it.
pub spec fn State.differs_only_in_case(self, before: State, id: Text) -> Bool {
  identical(self, State { ..before, cases: @cases, posts: @posts, waits: @waits })
    and @cases.differs_only_at(before.cases, id)
    and @waits.differs_only_at(before.waits, id)
    and every post_id: Text { @posts.row(post_id) == before.posts.row(post_id) }
}

pub const database = saved_state.Database<State>.new()

// Users sign in with an email address that they've shown is theirs. Their session is in a cookie.
pub const store_options: saved_state.Options = saved_state.Options {
  members: members.Options {
    token_transport: :cookie,
    names: :confirmed_emails,
    // So that an admin who leaves can be removed by another. Any admin can then demote or disable
    // the rest, so say that in your README.
    top_role: Role.admin.rank(),
  },
}

pub State is saved_state.Stored {
  keeps_members = true
  keeps_jobs = true
  staff_role = Role.moderator.rank()  // The lowest rank for an export that takes `Staff`.

  // This runs after every change, whichever mutation, job or sign-up made it. If a rule is broken,
  // nothing is saved.
  fn rules(before: State, after: State, edit tx: Tx) {
    tx.guard_rule(
      "only someone who may disable a person sets their name",
      names_are_own(before, after, tx),
    )

    kept_authors =
      tx.keeps_rule("nobody posts in someone else's name", posts_are_own(before, after, tx))
    proved require kept_authors

    kept_reports = tx.keeps_rule(
      "nobody reports a post in someone else's name",
      reports_are_own(before, after, tx),
    )
    proved require kept_reports

    kept_allowances =
      tx.keeps_rule("nobody uses someone else's allowance", allowances_are_own(before, after, tx))
    proved require kept_allowances

    kept_switches =
      tx.keeps_rule("only its owner changes a mail switch", switches_are_own(before, after, tx))
    proved require kept_switches

    kept_repairs =
      tx.keeps_rule("only its author writes a post's repair", repairs_are_own(before, after, tx))
    proved require kept_repairs

    kept_hiding = tx.keeps_rule(
      "only a moderator hides a post, and never their own",
      hides_properly(before, after, tx),
    )
    proved require kept_hiding

    kept_marks = tx.keeps_rule(
      "only a moderator marks phrases, which are in the post",
      marks_properly(before, after, tx),
    )
    proved require kept_marks

    kept_originals =
      tx.keeps_rule("a hidden post's original never changes", originals_stay(before, after))
    proved require kept_originals

    kept_returns = tx.keeps_rule(
      "a post returns only by a clean repair or a review",
      returns_properly(before, after, tx),
    )
    proved require kept_returns

    kept_edits = tx.keeps_rule(
      "only its author edits a post, and not once it's repaired",
      edits_properly(before, after, tx),
    )
    proved require kept_edits

    kept_quotes = tx.keeps_rule(
      "a quote has its post's own words, and never changes",
      quotes_are_true(before, after),
    )
    proved require kept_quotes

    kept_removals = tx.keeps_rule(
      "only a reply's author or a moderator removes its quote",
      removes_quotes_properly(before, after, tx),
    )
    proved require kept_removals

    kept_clean_quotes = tx.keeps_rule(
      "a repaired reply never returns with a marked phrase in its quote",
      returned_quotes_are_clean(before, after),
    )
    proved require kept_clean_quotes

    kept_waits = tx.keeps_rule(
      "a reminder is only due while a case waits for its author",
      waits_properly(before, after),
    )
    proved require kept_waits

    kept_arrivals = tx.keeps_rule(
      "a moderator's own post never leads to a mail about work",
      arrivals_are_others(before, after),
    )
    proved require kept_arrivals

    kept_places =
      tx.keeps_rule("a post keeps its place, its date and its author", places_stay(before, after))
    proved require kept_places
  }
}
