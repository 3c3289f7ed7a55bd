// How a topic's posts are split into pages.

pub const posts_per_page = 30

// Posts and pages are both numbered from 1.
pub fn page_of(post_number: Int) -> Int { post_number.ceil_div(posts_per_page) }

pub fn post_address(topic_id: Str, number: Int) -> Href {
  "/topics/{topic_id}?page={page_of(number)}#post-{number}"
}
