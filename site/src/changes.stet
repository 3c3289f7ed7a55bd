// The differences between a post and a repair of it.
import extra/diff_view
import extra/prose_diff { from_text }
import ../../share/content { Content }

pub view Changes(before: Content, after: Content) {
  <div class="changes card stack">
    <h2>"What changed"</h2>
    <diff_view.Prose
      class="prose"
      before={from_text(before.text())}
      after={from_text(after.text())}
      whole_text={true}
    />
  </div>
}
