// The form in which an author edits a post that's shown.
import editing { Draft }
import ../../src/posts { ShownPost }
import ./layout { Field }

pub view PostEditor(post: ShownPost, on.close) {
  var draft = Draft.of(post.content)

  <form
    edits={edit @draft}
    key={post.id}
    on.submit={
      await Server.posts.update(post.id, form)
      on.close()
    }
  >
    if post.content.title is not none {
      <Field label="Title" class="prose" value={edit @draft.title} required/>
    }
    <div>
      <textarea aria-label="Your post" class="prose" value={edit @draft.body} autofocus></textarea>
    </div>
    <footer>
      <button class="primary">"Save"</button>
      <button type="button" class="ghost" on.click={on.close()}>"Cancel"</button>
    </footer>
  </form>
}
