// How members bring a post to the moderators' attention.
import calls { Seen }
import server/backend { Tx, User }
import ../share/paging { on_page }
import ./access
import ./account { name_of }
import ./alerts
import ./allowances
import ./posts { ShownPost }
import ./state { Complaint, Report, State }
import ./topics

pub data NamedReport { by: Text, at: Moment, complaint: Text }

pub data ReportedPost {
  post: ShownPost,
  author: Text,
  topic_id: Text,
  topic_title: Text,
  number: Int,
  reports: List<NamedReport>,
}

// A member's second report of a post replaces their first.
export mutation add(user: User, edit db: State, edit tx: Tx, post_id: Text, complaint: Complaint) {
  claim succeeds
    == ((old db).posts.row(post_id) is some(post)
      and post.status is :shown(_)
      and post.author_id != user.id
      and allowances.has_room(old db, user, :reports, tx.now))
  claim if succeeds { allowances.is_counted(old db, db, user, :reports, tx.now) }

  // Its author can't tell from when their next mail about work comes.
  claim if (old db).posts.row(post_id) is some(post) {
    db.quiet_hours.row(post.author_id) == (old db).quiet_hours.row(post.author_id)
  }

  // Reporting a post that's already listed sends nothing.
  claim if (old db).reports.count_in(:under(post_id)) > 0 {
    identical(db.arrivals, old db.arrivals)
  }

  reported_post = access.post_to_report(db, user, post_id)
  shown = ShownPost(post_id, reported_post)
  allowances.spend(edit db, user, :reports, tx.now)
  if db.reports.count_under(shown.id) == 0 {
    alerts.announce(edit db, edit tx, shown.id, reported_post.author_id)
  }

  db.reports.put((shown.id, user.id), Report { at: tx.now, complaint })
}

// The oldest post comes first. Any member can make the list long, so it's sent a page at a time.
export query list(user: User, db: State, page: Int = 1) -> List<ReportedPost> {
  // Not even a moderator is sent a complaint about a post of their own.
  claim if succeeds {
    every item in result { is_about_another(db, user, item) }
  }

  on_page(access.reported_post_ids(db, user), page).map(id => reported(db, user, id))
}

spec fn is_about_another(db: State, user: User, item: ReportedPost) -> Bool {
  db.posts.row(item.post.id) is some(post)
    and post.author_id != user.id
    and every report in item.reports {
      any key: (Text, Text) {
        key.0 == item.post.id and db.reports.row(key)?.complaint == report.complaint
      }
    }
}

export mutation dismiss(user: User, edit db: State, seen: Seen<ReportedPost>) {
  id = seen.value.post.id
  seen.check_unchanged(reported(db, user, id))
  clear(edit db, id)
}

pub fn clear(edit db: State, post_id: Str) {
  claim identical(db, State { ..old db, reports: db.reports })
  claim every key: (Text, Text) {
    db.reports.row(key) == if key.0 == post_id { none } else { (old db).reports.row(key) }
  }

  keys = db.reports.all().under(post_id).keys()
  for done, key in keys {
    invariant every other: (Text, Text) {
      db.reports.row(other)
        == if keys[..done].has(other) { none } else { (old db).reports.row(other) }
    }

    db.reports.remove(key)
  }
}

fn reported(db: State, user: User, id: Str) -> ReportedPost {
  claim if succeeds { is_about_another(db, user, result) }

  post = access.post_to_moderate(db, user, id)
  ReportedPost {
    post: ShownPost(id, post),
    author: name_of(db, post.author_id),
    topic_id: post.place.topic_id,
    topic_title: topics.title_of(db, post.place.topic_id),
    number: post.place.number,
    reports: db.reports.all().under(id).map(row => {
      ((_, reporter_id), report) = (row.key(), row.value())
      NamedReport { by: name_of(db, reporter_id), at: report.at, complaint: report.complaint }
    }),
  }
}
