// What a visitor sees, whichever address they came to.
import ./sign_in { SignInForm }

pub view Welcome() {
  <div class="welcome">
    <div class="stack">
      <h1>"Fix It and Repost"</h1>
      <p class="pitch">
        "A forum where going too far costs you a few words, and not your whole post."
      </p>
      <p class="card prose">
        "The lanes are empty all winter" <mark><del>", you absolute clown"</del></mark>
        ". I counted eleven bikes in an hour."
      </p>
      <p class="muted">
        "Moderators mark the exact phrases that break the rules. Delete them, and your post is back in its place at once."
      </p>
    </div>
    <SignInForm/>
  </div>
}
