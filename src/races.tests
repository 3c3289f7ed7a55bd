// People who act on one post at the same time have to get what some order of their requests would.
import server/scenarios
import ./main { play }
import ./model { Action, Model, RealPost, Request, Sight, is_accepted }
import ./scene { Forum, Lateness, race, renew_allowances }

with scenarios

table Start   | steps: [Action] {
  reported    | [:quote, :report]
  with_author | [:quote, :hide]
  in_review   | [:quote, :hide, :apologize]
}

fn Start.model(self) -> Model {
  var model = Model {}
  for action in @steps {
    _ = model.apply(Request { actor: action.actor, action, screen: copy model })
  }

  model
}

fn Start.new_post(self, forum: Forum) -> RealPost {
  var post = RealPost(forum), model = Model {}
  for action in @steps {
    post.step(edit model, Request { actor: action.actor, action, screen: copy model })
  }

  post
}

data Attempt { request: Request, is_accepted: Bool }

fn some_order_explains(model: Model, attempts: [Attempt], sight: Sight) -> Bool {
  if attempts.is_empty() { return model.sight() == sight }
  for at, first in attempts {
    var next = copy model
    if next.apply(first.request) == first.is_accepted
        and some_order_explains(next, attempts[..at] + attempts[at + 1..], sight) {
      return true
    }
  }

  false
}

fn expect_an_order(forum: Forum, start: Start, requests: [Request], lateness: [Lateness]) {
  renew_allowances()
  post = start.new_post(forum)
  replies = race(lateness, i => post.send(requests[i]))
  attempts = List.filled_by(requests.size, i => Attempt {
    request: requests[i],
    is_accepted: is_accepted(replies[i]),
  })

  expect some_order_explains(start.model(), attempts, post.sight())
}

test "every two requests that can race are heard one after the other" (
  start: Start,
  lateness: [Lateness; 2],
) {
  set_time_limit(2m)
  play(() => {
    (forum, fair) = (Forum(), start.model().fair_requests())
    for at, first in fair {
      for second in fair[at..] { expect_an_order(forum, start, [first, second], lateness) }
    }
  })
}

test "four requests that race are heard one after the other" (
  start: Start,
  choices: [u8; 4],
  lateness: [Lateness; 4],
) {
  set_time_limit(2m)
  fair = start.model().fair_requests()
  requests = choices.map(choice => copy fair[Int(choice) % fair.size])
  play(() => expect_an_order(Forum(), start, requests, lateness))
}
