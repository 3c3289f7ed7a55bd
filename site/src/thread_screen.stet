// A topic, with its posts and a form to reply.
import icons { Icon }
import router
import extra/data_table/pagination { Pagination }
import ../../share/paging { post_address }
import ../../src/posts
import ../../src/quotes { Choice }
import ../../src/topics
import ./post_card { PostCard }
import ./quote_block { QuoteBlock }
import ./shell { Shell }

view ThreadScreen(id: Text, page: Int = 1) at "/topics/{id}" in Shell {
  live thread = await Server.topics.thread(id, page)
  var choice: Choice? = none

  <title>{@thread.title}</title>
  <h1>{@thread.title}</h1>
  <div class="reading">
    for post in @thread.posts {
      <PostCard
        topic_id={id}
        post={post}
        on.quote={
          @choice = Choice { post_id: post.id, version: post.version }
          Window.focus("reply")
        }
      />
    }
  </div>
  if @thread.page_count > 1 {
    <Pagination
      page={@thread.page}
      page_count={@thread.page_count}
      on.change={router.push("/topics/{id}?page={value}")}
    />
  }
  <ReplyForm topic_id={id} choice={edit @choice}/>
}

view ReplyForm(topic_id: Str, edit choice: Choice?) {
  // allow(unchecked-edit): it only adds a reply, and the server checks the version that it quotes.
  <form
    on.submit={
      number = await Server.posts.reply(topic_id, form, quote: @choice)
      form.reset()
      @choice = none
      router.replace(post_address(topic_id, number))
    }
  >
    if @choice is some(choice) {
      <ChosenQuote
        topic_id={topic_id}
        choice={choice}
        on.take_off={
          @choice = none
          Window.focus("reply")
        }
      />
    }
    <div>
      <label>
        "Your reply" <textarea id="reply" name="body" class="prose" required></textarea>
      </label>
    </div>
    <footer><button class="primary">"Post reply"</button></footer>
  </form>
}

view ChosenQuote(topic_id: Str, choice: Choice, on.take_off) {
  live preview = Server.quotes.preview(choice)

  // The words come after the cursor has moved, and may push the reply box off the screen.
  task keep_box_in_view {
    run while @preview is not none

    Window.scroll_into_view("reply")
  }

  <div class="chosen">
    if @preview is some(quote) {
      <QuoteBlock topic_id={topic_id} quote={quote}/>
    } else {
      <div class="skeleton"></div>
    }
    <button
      type="button"
      class="ghost icon small"
      aria-label="Take the quote off"
      data-tip="Take the quote off"
      on.click={on.take_off()}
    >
      <Icon name={icons.x}/>
    </button>
  </div>
}
