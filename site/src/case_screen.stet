// One hidden post. Its author repairs it here, and moderators review it.
import icons { Icon }
import ../../share/content { Content }
import ../../share/paging { post_address }
import ../../src/cases { CaseFile }
import ../../src/saved_case { Outcome, Stage }
import ./changes { Changes }
import ./marked_text { MarkRow, MarkedText }
import ./repair_form { GiveUp, RepairForm }
import ./review_panel { ReviewPanel }
import ./shell { Shell }
import ./timeline { Timeline }

view CaseScreen(id: Text) at "/cases/{id}" in Shell {
  live file = await Server.cases.file(id)
  live title = heading(@file.standing.stage, @file.is_mine)

  <title>{@title}</title>
  <hgroup>
    <h1>{@title}</h1>
    <p>
      "Post #{@file.number} by {@file.author} in "
      <a href={post_address(@file.topic_id, @file.number)}>{@file.topic_title}</a>
    </p>
  </hgroup>
  <div class="desk">
    <Original file={@file}/>
    <div class="stack" tabindex="-1"><NextStep file={@file}/></div>
  </div>
  <Timeline file={@file}/>
}

table heading(stage: Stage, is_mine: Bool) -> Str {
  :with_author  | true  => "Fix it and repost"
  :with_author  | false => "Waiting for a repair"
  :in_review(_) | true  => "Your repair is with the moderators"
  :in_review(_) | false => "Review a repair"
  :closed(_)    | _     => "Settled"
}

view Original(file: CaseFile) {
  <div class="card stack">
    <h2>"The original, hidden by {file.moderator}"</h2>
    <MarkedText content={file.original} marks={file.standing.marks}/>
    <ol class="marks" aria-label="Marked phrases">
      for index, mark in file.standing.marks key index { <MarkRow number={index + 1} mark={mark}/> }
    </ol>
    <small class="muted hint">
      <Icon name={icons.lock}/>"Only the author and the moderators can read this."
    </small>
  </div>
}

view NextStep(file: CaseFile) {
  if file.standing.stage is :closed(outcome) {
    <Settled file={file} outcome={outcome}/>
  } else if not file.is_mine {
    <ReviewPanel file={file}/>
  } else if file.standing.stage is :in_review(repair) {
    <QuoteWarning file={file}/>
    <SentRepair file={file} repair={repair}/>
    <GiveUp standing={file.standing}/>
  } else {
    if file.history.last() is some(event) and event.step is :declined(note) {
      <p class="alert danger">"{event.by} declined your last repair: {note}"</p>
    }
    <QuoteWarning file={file}/>
    <RepairForm file={file} start={latest_repair(file) else file.original}/>
    <GiveUp standing={file.standing}/>
  }
}

// It's the same whatever the quote says, since its words may be hidden.
view QuoteWarning(file: CaseFile) {
  if file.has_quote {
    <p class="quote-warning alert warning">
      "Your reply has a quote. If a marked phrase is in that too, "
      "the quote will be removed for good when your repair is posted."
    </p>
  }
}

view SentRepair(file: CaseFile, repair: Content) {
  var is_changing = false

  if @is_changing {
    <RepairForm file={file} start={repair} on.sent={@is_changing = false}/>
  } else {
    <p class="alert">"Your post stays hidden until a moderator has read these changes."</p>
    <Changes before={file.original} after={repair}/>
    <div class="row"><button on.click={@is_changing = true}>"Change my repair"</button></div>
  }
}

view Settled(file: CaseFile, outcome: Outcome) {
  <p class="alert" class.success={outcome != :deleted}>{ending(outcome)}</p>
  if outcome is :returned | :approved and latest_repair(file) is some(repair) {
    <Changes before={file.original} after={repair}/>
  }
}

table ending(outcome: Outcome) -> Str {
  :returned => "The post returned without a review."
  :approved => "The repair was approved."
  :lifted   => "The post needed no repair after all."
  :deleted  => "The post was deleted."
}

fn latest_repair(file: CaseFile) -> Content? {
  for event in reverse file.history {
    if event.step is :repaired(content) { return content }
  }

  none
}
