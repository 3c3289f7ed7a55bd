// Compares the mail that the server sends with a plain model, which is written from NOTES.md.
import server/scenarios { kill, start, wait }
import ./inbox { Inbox }
import ./main { play }
import ./model { Action, Model, RealPost }
import ./scene { Forum }

with scenarios

// Two posts of Ann's, in front of Mo and the admin. Times are in minutes, and posts are 0 and 1.
data MailModel {
  posts: List<Model> = [Model {}, Model {}],
  now: Int = 0,
  reminders: Map<Int, Int> = Map(),
  joined: Set<Int> = Set(),
  next_alert: Int = 0,
  sent: List<Text> = [],
}

fn is_in_review(post: Model) -> Bool { post.status == :hidden and post.stage is :in_review(_) }

table subject_for(action: Action) -> Str? {
  :hide         => "Your post has been hidden"
  :change_marks => "The marks on your post have changed"
  :decline      => "Your repair was declined"
  :approve      => "Your repair was approved"
  :lift         => "Your post has been unhidden"
  else          => none
}

fn MailModel.note(edit self, at: Int, action: Action, was: Model) {
  post = copy @posts[at]
  if subject_for(action) is some(subject) and post != was { @sent.push("ann: {subject}") }
  if action is :hide | :decline { @reminders[at] = @now + 72 * 60 }
  if post.status != :hidden or is_in_review(post) { _ = @reminders.swap_remove(at) }
  if (post.is_reported, is_in_review(post)) != (was.is_reported, is_in_review(was)) {
    if post.is_reported or is_in_review(post) {
      _ = @joined.add(at)
    } else {
      _ = @joined.swap_remove(at)
    }
  }
}

fn MailModel.pass_minute(edit self) {
  for _ in 0..@reminders.count((_, due) => due == @now) {
    @sent.push("ann: Your post is still waiting for you")
  }

  if @now >= @next_alert and @joined.size > 0 {
    counts = "{@posts.count(is_in_review)} {@posts.count(post => post.is_reported)}"
    @sent += ["admin: {counts}", "mo: {counts}"]
    (@joined, @next_alert) = (Set(), @now + 60)
  }

  @now += 1
}

// A mail about work is given by its two counts.
fn summaries(edit inbox: Inbox) -> List<Text> {
  inbox.collect().map(mail => {
    counts = mail.text.split(' ').list().filter(word => word.to_int() is not none)
    "{mail.to}: {if mail.link() == "/moderation" { counts.join(" ") } else { copy mail.subject }}"
  })
}

// These are multiples of 11, so that no step falls in the minute when a mail is due.
table Pause | minutes: Int {
  short     | 11
  longer    | 33
  days      | 11 * 200
}

data Step { is_second_post: Bool, choice: u8, pause: Pause }

test "the mail that's sent agrees with a plain model" (steps: [Step; 12], restart_at: u8) {
  set_time_limit(5m)
  play(() => {
    forum = Forum()
    var posts = [RealPost(forum), RealPost(forum)], model = MailModel {}, inbox = Inbox()
    for number, step in steps {
      at = Int(step.is_second_post)
      was = copy model.posts[at]
      fair = was.fair_requests().filter(
        it => it.action != :add_word and (number >= 10 or it.action is not :delete | :give_up)
      )
      if not fair.is_empty() {
        request = fair[Int(step.choice) % fair.size]
        posts[at].step(edit model.posts[at], request)
        model.note(at, request.action, was)
      }

      wait(5s)
      if number == Int(restart_at) % steps.size {
        kill()
        start([])
      }

      wait(1m * step.pause.minutes - 65s, jumps: 5)
      for _ in 0..step.pause.minutes { model.pass_minute() }
      expect summaries(edit inbox).sorted() == replace(edit model.sent, []).sorted()
    }
  })
}
