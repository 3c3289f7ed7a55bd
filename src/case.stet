// The record of one hiding of a post. A hidden post's words are saved here and nowhere else.
import server/private_rows { Private }
import ../share/content { Content }
import ../share/marks { Marks }

pub data Case { post_id: Text, moderator_id: Text, opened: Moment, original: Content, marks: Marks }

// Its owner is the post's author.
pub type PrivateCase = Private<Case>
