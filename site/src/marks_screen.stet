// Where a moderator corrects the marks on a post that's already hidden.
import calls
import router
import ../../src/reviews
import ./marking_desk { MarkingDesk }
import ./shell { Shell }

view MarksScreen(id: Text) at "/cases/{id}/marks" in Shell {
  live found = await Server.reviews.marked_post(id)
  live decision = calls.deciding_on(@found.standing)

  <title>"Change the marks"</title>
  <hgroup>
    <h1>"Change the marks"</h1>
    <p>"The post stays hidden, and its next repair has to get rid of these phrases."</p>
  </hgroup>

  // If another moderator changes the marks meanwhile, the desk starts again from theirs.
  <MarkingDesk
    key={@found.standing.marks}
    content={@found.original}
    first_marks={@found.standing.marks}
    save_label="Save marks"
    on.save={
      await Server.reviews.change_marks(@decision.seen, value)
      router.replace("/cases/{id}")
    }
    on.cancel={router.push("/cases/{id}")}
  />
}
