// What has happened to a hidden post so far.
import widgets/relative_time { RelativeTime }
import ../../src/cases { CaseFile }
import ../../src/saved_case { Step }

pub view Timeline(file: CaseFile) {
  <section>
    <h2>"History"</h2>
    <ol class="timeline">
      <Entry text="{file.moderator} hid the post." at={file.opened}/>
      for index, event in file.history key index {
        <Entry text={describe(event.by, event.step)} at={event.at}/>
      }
    </ol>
  </section>
}

view Entry(text: Str, at: Moment) {
  <li>
    <p>{text}</p>
    <small class="muted"><RelativeTime at={at} is_past={true}/></small>
  </li>
}

fn describe(name: Str, step: Step) -> Text {
  match step {
    :changed_marks => "{name} changed the marks."
    :repaired(_) => "{name} sent a repair."
    :declined(note) => "{name} declined it: {note}"
    :closed(:returned) => "It only deleted words, so the post returned at once."
    :closed(:approved) => "{name} approved it, and the post returned."
    :closed(:lifted) => "{name} put the post back as it was."
    :closed(:deleted) => "{name} deleted the post."
  }
}
