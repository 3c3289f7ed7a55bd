// How a list of posts is split into pages.

pub const posts_per_page = 30

// Posts and pages are both numbered from 1.
pub fn page_of(post_number: Int) -> Int { post_number.ceil_div(posts_per_page) }

// If there's no such page, this gives the nearest one. An empty list has one page.
pub fn nearest_page(page: Int, post_count: Size) -> Size {
  page.clamp(1, max(page_of(post_count), 1))
}

pub fn on_page(post_ids: [Text], page: Int) -> [Text] {
  claim result.size <= posts_per_page

  first = (nearest_page(page, post_ids.size) - 1) * posts_per_page
  post_ids[first..min(first + posts_per_page, post_ids.size)]
}

pub fn post_address(topic_id: Str, number: Int) -> Href {
  "/topics/{topic_id}?page={page_of(number)}#post-{number}"
}
