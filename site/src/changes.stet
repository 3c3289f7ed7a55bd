// The differences between a post and a repair of it.
import extra/diff_view
import extra/prose_diff { Paragraph }
import ../../share/content { Content }

pub view Changes(before: Content, after: Content) {
  <div class="changes card stack">
    <h2>"What changed"</h2>
    <diff_view.Prose
      class="prose"
      before={paragraphs(before)}
      after={paragraphs(after)}
      whole_text={true}
    />
  </div>
}

// Blank lines are left out, or each would count as a paragraph that had changed.
fn paragraphs(content: Content) -> List<Paragraph> {
  prose_diff.from_text(content.text().lines().filter(line => not line.is_blank()).join("\n"))
}
