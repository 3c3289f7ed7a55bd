// The punctuation of a sentence, which "Delete them for me" drops where a deletion strands it.

pub const sentence_ends = ".!?"
pub const clause_ends = ",;:"
pub const all = "{sentence_ends}{clause_ends}"

pub fn is_sentence_end(text: Str) -> Bool { text.size == 1 and sentence_ends.has(text[0]) }

pub fn is_any(text: Str) -> Bool { text.size == 1 and all.has(text[0]) }
