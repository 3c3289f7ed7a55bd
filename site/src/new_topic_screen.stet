// The form that starts a topic.
import router
import ../../src/posts
import ./layout { Field }
import ./shell { Shell }

view NewTopicScreen() at "/new" in Shell {
  <title>"New topic"</title>
  <h1>"New topic"</h1>
  <form
    class="reading"
    on.submit={
      id = await Server.posts.start_topic(form)
      router.replace("/topics/{id}")
    }
  >
    <Field label="Title" name="title" class="prose" required autofocus autocomplete="off"/>
    <div>
      <label>"Your post" <textarea name="body" class="prose tall" required></textarea></label>
    </div>
    <footer>
      <button class="primary">"Post topic"</button>
      <button type="button" class="ghost" on.click={router.push("/")}>"Cancel"</button>
    </footer>
  </form>
}
