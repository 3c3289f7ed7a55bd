// A topic, with its posts and a form to reply.
import router
import extra/data_table/pagination { Pagination }
import ../../share/paging { post_address }
import ../../src/posts
import ../../src/topics
import ./post_card { PostCard }
import ./shell { Shell }

view ThreadScreen(id: Text, page: Int = 1) at "/topics/{id}" in Shell {
  live thread = await Server.topics.thread(id, page)

  <title>{@thread.title}</title>
  <h1>{@thread.title}</h1>
  <div class="reading">
    for post in @thread.posts { <PostCard topic_id={id} post={post}/> }
  </div>
  if @thread.page_count > 1 {
    <Pagination
      page={@thread.page}
      page_count={@thread.page_count}
      on.change={router.push("/topics/{id}?page={value}")}
    />
  }
  <ReplyForm topic_id={id}/>
}

view ReplyForm(topic_id: Str) {
  <form
    on.submit={
      number = await Server.posts.reply(topic_id, form)
      form.reset()
      router.replace(post_address(topic_id, number))
    }
  >
    <div><label>"Your reply" <textarea name="body" class="prose" required></textarea></label></div>
    <footer><button class="primary">"Post reply"</button></footer>
  </form>
}
