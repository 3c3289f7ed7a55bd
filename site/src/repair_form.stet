// Where an author repairs their post, and sees as they type what will become of it.
import calls
import icons { Icon }
import router
import widgets/dialog
import widgets/toasts
import ../../share/content { Body, Content, Title }
import ../../share/marks { Mark, surviving }
import ../../share/paging { post_address }
import ../../share/verdict { Verdict, judge }
import ../../src/cases { CaseFile, Standing }
import ../../src/repairs
import ./changes { Changes }
import ./layout { Field }
import ./marked_text { MarkedField }
import ./strike { suggest_repair }

pub view RepairForm(file: CaseFile, start: Content, on.sent) {
  var title: Text = start.title else ""
  var body: Text = start.body
  live marked = file.standing.marks
  live typed = "{@title}\n{@body}"
  live forecast = judge(file.original.text(), @marked, @typed)
  live misfit = misfit_of(file.original, @title, @body)
  live left = surviving(@marked, @typed)

  fn start_over() {
    (@title, @body) = (file.original.title else "", file.original.body)
  }

  fn delete_phrases() { (@title, @body) = suggest_repair(@title, @body, @marked) }

  fn finish(is_back: Bool) {
    if is_back {
      toasts.show("Your post is back.", kind: :success)
      router.push(post_address(file.topic_id, file.number))
    } else {
      await on.sent()
    }
  }

  // allow(unchecked-edit): Only the author sends a repair, and their latest is meant to win.
  <form on.submit={await finish(await Server.repairs.submit(file.standing.id, form))}>
    if file.original.title is not none {
      <Field label="Title" name="title" class="prose" value={edit @title} autocomplete="off"/>
    }
    <MarkedField label="Your repair" body={edit @body} marks={@marked}/>
    <Checklist marked={@marked} left={@left}/>
    <p
      class="forecast alert {if @misfit is none { tone(@forecast) } else { "danger" }}"
      role="status"
    >
      {@misfit else explain(@forecast)}
    </p>
    <footer>
      <button class="primary" disabled={@forecast == :unrepaired}>
        if @forecast is :clean | :unrepaired { "Repost now" } else { "Send for review" }
      </button>
      <button type="button" disabled={@left.is_empty()} on.click={delete_phrases()}>
        <Icon name={icons.eraser}/>"Delete them for me"
      </button>
      <button type="button" class="ghost" on.click={start_over()}>"Start over"</button>
    </footer>
  </form>
  if @forecast == :rewritten and Body.of(@body) is some(valid_body) {
    <Changes before={file.original} after={Content { title: Title.of(@title), body: valid_body }}/>
  }
}

view Checklist(marked: [Mark], left: [Mark]) {
  <div class="checklist row">
    for index, mark in marked key index {
      if left.has(mark) {
        <span class="badge warning">"Phrase {index + 1} is still there"</span>
      } else {
        <span class="badge success"><Icon name={icons.check}/>"Phrase {index + 1} is out"</span>
      }
    }
  </div>
}

// Why the server would refuse this, whatever the verdict.
fn misfit_of(original: Content, title: Text, body: Text) -> Text? {
  if original.title is not none and Title.of(title) is none {
    return "Your topic needs a title, of up to 120 characters."
  }

  if Body.of(body) is none { "Your post needs some text, of up to 5,000 characters." } else { none }
}

table explain(forecast: Verdict) -> Str {
  :clean      => "You've only deleted words, so your post will be back at once."
  :rewritten  => "You've added or rearranged something, so a moderator will read it first."
  :trimmed    => "Some highlighted words are left. Delete them too, or a moderator will read it first."
  :doubtful   => "This repair can't be checked automatically, so a moderator will read it first."
  :unrepaired => "Delete the highlighted phrases, and your post will be back at once."
}

table tone(forecast: Verdict) -> Literal {
  :clean                              => "success"
  :rewritten or :trimmed or :doubtful => "warning"
  :unrepaired                         => ""
}

pub view GiveUp(standing: Standing) {
  live decision = calls.deciding_on(standing)

  fn delete() {
    detail = "This can't be undone. You and the moderators will still be able to read it here."
    if await dialog.confirm(
      "Delete your post?",
      detail,
      accept: "Delete post",
      is_destructive: true,
    ) {
      await Server.repairs.give_up(@decision.seen)
    }
  }

  <div class="second-thoughts row">
    <small class="muted">"Not worth repairing?"</small>
    <button class="ghost small" on.click={await delete()}>"Delete the post instead"</button>
  </div>
}
