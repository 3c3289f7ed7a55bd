// What a moderator can do about someone else's hidden post.
import calls
import icons { Icon }
import widgets/dialog
import ../../share/content { Content }
import ../../share/drawing { may_be_drawn_backwards }
import ../../share/marks { Mark, surviving }
import ../../share/verdict { judge }
import ../../src/cases { CaseFile, Standing }
import ../../src/reviews
import ./changes { Changes }
import ./marked_text { MarkedText }

pub view ReviewPanel(file: CaseFile) {
  live decision = calls.deciding_on(file.standing)

  fn lift() {
    detail = "Everyone will be able to read it again, with the marked phrases."
    if await dialog.confirm("Put the post back as it was?", detail, accept: "Put it back") {
      await Server.reviews.lift(@decision.seen)
    }
  }

  if file.standing.stage is :in_review(repair) {
    <Changes before={file.original} after={repair}/>

    // The differences still hold what was deleted, which can change how the rest is drawn.
    if may_be_drawn_backwards(repair.text()) or may_be_drawn_backwards(file.original.text()) {
      <div class="preview card stack">
        <h2>"How it will read"</h2>
        <MarkedText content={repair} marks={file.standing.marks}/>
      </div>
    }
    <Findings original={file.original} marked={file.standing.marks} repair={repair}/>
    <Decision standing={file.standing}/>
  } else {
    <p class="alert">"The post stays hidden until {file.author} repairs it."</p>
  }
  <div class="second-thoughts row">
    <small class="muted">"Second thoughts?"</small>
    <a class="button ghost small" href="/cases/{file.standing.id}/marks">"Change the marks"</a>
    <button class="ghost small" on.click={await lift()}>"Unhide the original"</button>
  </div>
}

view Decision(standing: Standing) {
  live decision = calls.deciding_on(standing)
  var is_declining = false

  if @is_declining {
    <form on.submit={await Server.reviews.decline(@decision.seen, form)}>
      <div>
        <label>"What still has to change?" <textarea name="note" autofocus></textarea></label>
      </div>
      <footer>
        <button class="danger">"Decline repair"</button>
        <button type="button" class="ghost" on.click={@is_declining = false}>"Cancel"</button>
      </footer>
    </form>
  } else {
    <div class="row">
      <button class="primary" on.click={await Server.reviews.approve(@decision.seen)}>
        <Icon name={icons.check}/>"Approve"
      </button>
      <button on.click={@is_declining = true}>"Decline"</button>
    </div>
  }
}

view Findings(original: Content, marked: [Mark], repair: Content) {
  live left = surviving(marked, repair.text())

  if not @left.is_empty() {
    <p class="findings alert danger">"The repair still says {marks.quoted(@left)}."</p>
  } else {
    match judge(original.text(), marked, repair.text()) {
      :rewritten => <p class="findings alert">
        "No marked phrase is left whole, but something was added or rearranged."
      </p>
      :trimmed | :unrepaired => <p class="findings alert warning">
        "The repair only deletes, but it keeps part of a marked phrase."
      </p>
      :doubtful => <p class="findings alert warning">
        "The repair seems only to delete, but it couldn't be checked, so read all of it."
      </p>
      // The marks were changed after the repair was sent.
      :clean => <p class="findings alert success">
        "The repair only deletes, and keeps nothing that's marked now."
      </p>
    }
  }
}
