// Decides what becomes of a repair. The server acts on this, and the page shows it as the author
// types.
import ./drawing
import ./marks { Mark, find_all, is_highlighted }
import ./words { Token }

pub type Verdict =
  | clean       // It only deletes, and every marked phrase is gone, so the post returns at once.
  | rewritten   // It adds or rearranges words, so it needs a review.
  | trimmed     // It only deletes, but keeps part of a marked phrase, so it needs a review.
  | unrepaired  // It only deletes, and a whole marked phrase survives, so it's refused.
  | doubtful    // It seems clean, but that can't be checked, so it needs a review.

pub fn judge(original: Str, marks: [Mark], repair: Str) -> Verdict {
  spec before = words.split(original)
  spec after = words.split(repair)
  spec said = before.map(token => token.spelling())
  spec unhighlighted = before
    .filter(token => not is_highlighted(before, marks, token.start))
    .map(token => token.spelling())
  spec says = after.filter(token => token.kind != :pause).map(token => token.spelling())
  spec only_deletes = is_left_by_deleting(says, said)
  spec is_rid_of_phrases = every mark in marks { not mark.appears_in(after) }
  spec keeps_no_part = is_left_by_deleting(says, unhighlighted)
  spec seems_clean = only_deletes and is_rid_of_phrases and keeps_no_part
  spec can_be_checked = not drawing.may_be_drawn_backwards(original)
    and every mark in marks { mark.appears_in(before) }
    and every mark in marks {
      not mark.appears_in(words.split(drawing.broken_at_boxes(repair)))
    }

  claim (result == :clean) == (seems_clean and can_be_checked)
  claim (result == :doubtful) == (seems_clean and not can_be_checked)
  claim (result == :rewritten) == not only_deletes
  claim (result == :unrepaired) == (only_deletes and not is_rid_of_phrases)

  // Nobody gets a new word past the moderators, or one more of a word that they had used.
  claim if result == :clean {
    every word: Text { times(word, says) <= times(word, said) }
  }

  // Whatever a moderator has marked, the author can't just send the same post back.
  claim if result == :clean and not marks.is_empty() { after != before }

  (old_tokens, new_tokens) = (words.split(original), words.split(repair))
  kept = used(new_tokens)
  if not is_subsequence(kept, spellings(old_tokens)) { return :rewritten }
  proof deleting_adds_nothing(kept, spellings(old_tokens))
  if marks.any(mark => mark.is_in(new_tokens)) { return :unrepaired }
  allowed = spellings(unmarked(old_tokens, marks))
  prove allowed == unhighlighted and kept == says
  if not is_subsequence(kept, allowed) { return :trimmed }
  if drawing.may_be_drawn_backwards(original) { return :doubtful }

  // An earlier release may have saved a mark that isn't found now, so nothing shows that it's gone.
  if not marks.all(mark => mark.is_in(old_tokens)) { return :doubtful }
  if has_phrase_beside_box(repair, marks) { return :doubtful }
  :clean
}

// Whether a clean repair has also deleted a word that wasn't highlighted, such as a "not".
pub fn cuts_unmarked_word(original: Str, marks: [Mark], repair: Str) -> Bool {
  spec before = words.split(original)
  spec unhighlighted = before.filter(token => not is_highlighted(before, marks, token.start))
  claim result
    == (words.split(repair).filter(token => token.kind == :word).map(token => token.spelling())
      != unhighlighted.filter(token => token.kind == :word).map(token => token.spelling()))

  spelled_words(words.split(repair)) != spelled_words(unmarked(words.split(original), marks))
}

fn spelled_words(tokens: [Token]) -> List<Text> {
  spellings(tokens.filter(token => token.kind == :word))
}

// Whether a marked phrase is in the text, or could be read there beside a box.
pub fn may_have_phrase(text: Str, marks: [Mark]) -> Bool {
  claim result == any mark in marks {
    mark.appears_in(words.split(text))
      or mark.appears_in(words.split(drawing.broken_at_boxes(text)))
  }

  tokens = words.split(text)
  marks.any(mark => mark.is_in(tokens)) or has_phrase_beside_box(text, marks)
}

// Whether a phrase that isn't found in the text could still be read there, beside a box.
fn has_phrase_beside_box(text: Str, marks: [Mark]) -> Bool {
  broken = drawing.broken_at_boxes(text)
  if broken == text { return false }
  tokens = words.split(broken)
  marks.any(mark => mark.is_in(tokens))
}

fn spellings(tokens: [Token]) -> List<Text> { tokens.map(token => token.spelling()) }

// What a repair has to take from the original. It may put a period or a comma after any word, to
// mend a sentence that it has cut.
fn used(repair: [Token]) -> List<Text> { spellings(repair.filter(token => token.kind != :pause)) }

fn unmarked(tokens: [Token], marks: [Mark]) -> List<Token> {
  claim result == tokens.filter(token => not is_highlighted(tokens, marks, token.start))

  spans = find_all(marks, tokens)
  proof filter_same(
    tokens,
    token => not spans.any(span => span.has(token.start)),
    token => not is_highlighted(tokens, marks, token.start),
  )
  tokens.filter(token => not spans.any(span => span.has(token.start)))
}

// Each word of the original is either kept or deleted.
spec fn is_left_by_deleting(kept: [Text], original: [Text]) -> Bool {
  if kept.is_empty() { return true }
  if original.is_empty() { return false }
  (kept[0] == original[0] and is_left_by_deleting(kept[1..], original[1..]))
    or is_left_by_deleting(kept, original[1..])
}

fn is_subsequence(kept: [Text], original: [Text]) -> Bool {
  claim result == is_left_by_deleting(kept, original)

  var matched = 0
  for at, word in original {
    invariant 0 <= matched <= kept.size
    invariant is_left_by_deleting(kept, original)
      == is_left_by_deleting(kept[matched..], original[at..])

    if matched < kept.size and kept[matched] == word {
      proof first_word_can_go(kept[matched..], original[at + 1..])
      matched += 1
    }
  }

  matched == kept.size
}

// This is why it's safe to match each word as early as possible.
proof fn first_word_can_go(kept: [Text], original: [Text]) {
  require kept.size > 0
  claim if is_left_by_deleting(kept, original) { is_left_by_deleting(kept[1..], original) }

  if original.size > 0 { first_word_can_go(kept, original[1..]) }
}

spec fn times(word: Text, text: [Text]) -> Int { text.count(other => other == word) }

proof fn deleting_adds_nothing(kept: [Text], original: [Text]) {
  require is_left_by_deleting(kept, original)
  claim every word: Text { times(word, kept) <= times(word, original) }

  if kept.is_empty() { return }
  if is_left_by_deleting(kept, original[1..]) {
    deleting_adds_nothing(kept, original[1..])
  } else {
    deleting_adds_nothing(kept[1..], original[1..])
  }
}
