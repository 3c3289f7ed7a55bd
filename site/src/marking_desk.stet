// Where a moderator copies phrases out of a post, and gives a reason for each.
import browser
import calls
import icons { Icon }
import router
import ../../share/content { Content }
import ../../share/marks { Mark, Marks, Phrase, Reason, first_missing, max_marks }
import ./house_rules { HouseRule }
import ./layout { Field }
import ./marked_text { MarkRow, MarkedText }

pub view MarkingDesk(
  content: Content,
  first_marks: [Mark],
  save_label: Str,
  on.save: Marks,
  on.cancel,
) {
  var marked: List<Mark> = first_marks
  var phrase = ""
  var reason = ""

  task keep_marks {
    run while @marked != first_marks

    await router.ask_before_leaving("Leave without saving your marks?")
  }

  // Moves what's in the two fields to the list. Marking a phrase again replaces its reason.
  fn add_typed() {
    mark = read_mark(@phrase, @reason, content)
    @marked.retain(other => other.phrase != mark.phrase)
    if @marked.size == max_marks {
      fail calls.invalid("You can mark up to {max_marks} phrases.")
    }

    deselect()
    @marked.push(mark)
    (@phrase, @reason) = ("", "")
  }

  fn save() {
    // A phrase that was typed but not added would otherwise be left in the post.
    if not @phrase.is_blank() { add_typed() }
    await on.save(Marks.of(@marked) else fail calls.invalid("Mark at least one phrase first."))
  }

  fn copy_selection(post: HTMLElement) {
    if selected_in(post) is some(selected) { @phrase = selected }
  }

  // The server draws the screen first, so there may be a selection already.
  fn copy_selections(post: HTMLElement) {
    copy_selection(post)
    document.on_selectionchange(_ => copy_selection(post))
  }

  <div class="desk">
    <div class="card stack">
      <h2>"The post"</h2>
      <div on.mount={copy_selections(element)}><MarkedText content={content} marks={@marked}/></div>
    </div>
    <div class="stack">
      <form on.submit={add_typed()}>
        <Field
          label="Phrase"
          name="phrase"
          value={edit @phrase}
          placeholder="Select it in the post, or type it"
          autocomplete="off"
        />
        <Field
          label="Reason"
          name="reason"
          value={edit @reason}
          placeholder="Pick a house rule, or write your own"
          autocomplete="off"
        />
        <div class="row" role="group" aria-label="House rules">
          for rule in HouseRule.all {
            <button
              type="button"
              class="small"
              aria-pressed={@reason == rule.reason()}
              on.click={@reason = rule.reason()}
            >
              {rule.label}
            </button>
          }
        </div>
        <footer><button><Icon name={icons.highlighter}/>"Mark phrase"</button></footer>
      </form>
      <MarkList marked={edit @marked}/>
      <form on.submit={await save()}>
        <footer>
          <button class="primary">{save_label}</button>
          <button type="button" class="ghost" on.click={on.cancel()}>"Cancel"</button>
        </footer>
      </form>
    </div>
  </div>
}

view MarkList(edit marked: List<Mark>) {
  <ol class="marks" tabindex="-1" aria-label="Marked phrases">
    if @marked.is_empty() { <li class="muted">"Nothing is marked yet."</li> }
    for index, mark in @marked key mark.phrase {
      <MarkRow number={index + 1} mark={mark}>
        <button
          class="ghost small"
          aria-label="Unmark {mark.phrase}"
          on.click={
            deselect()
            @marked.retain(other => other != mark)
          }
        >
          "Unmark"
        </button>
      </MarkRow>
    }
  </ol>
}

fn read_mark(phrase: Str, reason: Str, content: Content) -> Mark {
  mark = Mark {
    phrase: Phrase.of(Text(phrase.trim()))
      else fail calls.invalid("Copy out a phrase of up to 300 characters.", field: "phrase"),
    reason: Reason.of(Text(reason.trim()))
      else fail calls.invalid("Give a reason, in up to 300 characters.", field: "reason"),
  }

  if first_missing([mark], content.text()) is not none {
    fail calls.invalid(mark.not_found(), field: "phrase")
  }

  mark
}

// The part of the selection that's inside the post. A field of one line would drop a line break,
// and so run two words together.
fn selected_in(post: HTMLElement) -> Text? {
  selection = try document.get_selection()
  var parts = List<Text>()
  for paragraph in post.query_selector_all("p") {
    for index in 0..selection.range_count {
      parts.push(part_inside(selection.get_range_at(index), paragraph))
    }
  }

  text = parts.filter(part => not part.is_empty()).join(" ")
  if text.is_blank() { none } else { text.trim().replace("\n", " ") }
}

fn part_inside(selected: Range, paragraph: Node) -> Text {
  if not selected.intersects_node(paragraph) { return "" }
  part = selected.clone_range()
  if not paragraph.contains(part.start_container) { part.set_start_before(paragraph) }
  if not paragraph.contains(part.end_container) { part.set_end_after(paragraph) }
  part.to_string()
}

// New highlights shift a selection in the post, which would then be copied out again.
fn deselect() {
  selection = document.get_selection() else return
  if not selection.is_collapsed { selection.remove_all_ranges() }
}
