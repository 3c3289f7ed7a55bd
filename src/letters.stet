// What the mail about moderation says. It gets forwarded and shows on locked phones, so a letter
// has no place for anything that a person typed.
import json { Json }

pub table Occasion | subject: Literal {
  hidden           | "Your post has been hidden"
  marks_changed    | "The marks on your post have changed"
  declined         | "Your repair was declined"
  approved         | "Your repair was approved"
  unhidden         | "Your post has been unhidden"
  reminder         | "Your post is still waiting for you"
  second_look      | "A post that you hid needs a second look"
}

pub Occasion is Json

table Occasion.news(self) -> Literal {
  :hidden        => "A moderator has hidden one of your posts. See what's marked, and repair it:"
  :marks_changed => "A moderator has changed the marks on one of your posts. See them here:"
  :declined      => "A moderator has declined your repair. Read why, and try again:"
  :approved      => "A moderator has approved your repair, and your post is back:"
  :unhidden      => "A moderator has unhidden your post, just as you wrote it:"
  :reminder      => "One of your posts is waiting for your repair. There's no deadline:"
  :second_look   => "A post that you hid has returned without review, and its author also deleted a word that wasn't highlighted. See what changed:"
}

pub type Letter =
  | about_case(Occasion, case_id: Text)
  | work_waiting(to_review: Size, reported: Size)

pub fn Letter.is_for_moderators(self) -> Bool {
  self is :about_case(:second_look, _) | :work_waiting(_, _)
}

pub fn Letter.subject(self) -> Literal {
  match self {
    :about_case(occasion, _) => occasion.subject
    :work_waiting(_, _) => "There's work waiting for you"
  }
}

pub fn Letter.text(self, site_url: Href) -> Text {
  (news, link): (Text, Href) = match self {
    :about_case(occasion, id) => ("{occasion.news()}", "{site_url}/cases/{id}")
    :work_waiting(to_review, reported) => (counts(to_review, reported), "{site_url}/moderation")
  }

  account: Href = "{site_url}/account"
  "{news}\n\n{link}\n\n{how_to_stop}\n{account}\n"
}

fn counts(to_review: Size, reported: Size) -> Text {
  "You have {to_review.with_noun("repair", "repairs")} "
    + "and {reported.with_noun("reported post", "reported posts")} waiting."
}

const how_to_stop = `To stop these emails, turn off "Email me about moderation" in Your account:`
