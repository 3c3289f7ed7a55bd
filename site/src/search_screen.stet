// The search box, and what it finds.
import router
import ../../share/paging { post_address }
import ../../src/search
import ./shell { Shell }

pub view SearchBox(typed: Str = "") {
  fn show_matches(words: Text) { router.push("/search?words={words}") }

  <form role="search" on.submit={show_matches(form)}>
    <input
      type="search"
      name="words"
      aria-label="Search posts"
      placeholder="Search posts"
      value={typed}
    />
  </form>
}

view SearchScreen(words: Text = "") at "/search" in Shell {
  live matches = await Server.search.find(words)

  <title>"Search"</title>
  <h1>"Search"</h1>
  <SearchBox key={words} typed={words}/>
  if @matches.newest.is_empty() and not words.is_blank() {
    <p class="empty">"No post has all of those words."</p>
  }
  <ul class="list reading">
    for found in @matches.newest {
      <li class="entry">
        <div>
          <h2><a href={post_address(found.topic_id, found.number)}>{found.topic_title}</a></h2>
          <p class="excerpt">{found.excerpt}</p>
          <small>"Post #{found.number} by {found.author}"</small>
        </div>
      </li>
    }
  </ul>
  if @matches.has_more {
    <p class="muted">"These are only the newest. Add a word to narrow them down."</p>
  }
}
