// Cuts a post into pieces that are marked and pieces that aren't.
import ../../share/content { Content }
import ../../share/marks { Mark, Span, is_highlighted }
import ../../share/words { Token }

// `label` has the numbers of the marks that end with this piece, as in "1,3".
pub data Piece { text: Text, is_marked: Bool, label: Text }

pub data Highlighted { title: List<Piece>, body: List<Piece> }

data Found { number: Int, span: Span }

pub fn highlight(content: Content, marks: [Mark]) -> Highlighted {
  // The author sees the whole post, and just those highlights that their repair is judged by.
  spec post = words.split(content.text())
  spec body_start = content.text().size - content.body.size
  claim spelled(result.title) == (content.title else "").bytes
  claim spelled(result.body) == content.body.bytes
  claim every at, is_marked in painted(result.title) {
    is_marked == is_highlighted(post, marks, at)
  }

  claim every at, is_marked in painted(result.body) {
    is_marked == is_highlighted(post, marks, body_start + at)
  }

  text = content.text()
  found = numbered_places(marks, words.split(text))
  Highlighted {
    title: cut(text, Span { start: 0, end: content.title?.size else 0 }, found),
    body: cut(text, Span { start: text.size - content.body.size, end: text.size }, found),
  }
}

spec fn spelled(pieces: [Piece]) -> [u8] { pieces.flat_map(piece => piece.text.bytes) }

// Whether each byte is marked.
spec fn painted(pieces: [Piece]) -> [Bool] {
  pieces.flat_map(piece => piece.text.bytes.map(_ => piece.is_marked))
}

fn numbered_places(marks: [Mark], tokens: [Token]) -> List<Found> {
  claim every at: Int {
    result.any(it => it.span.has(at)) == is_highlighted(tokens, marks, at)
  }

  var found = List<Found>()
  for index, mark in marks {
    invariant every it in found {
      any its_mark in marks { its_mark.is_at(tokens, it.span) }
    }

    invariant every done in 0..index {
      every span: Span {
        if marks[done].is_at(tokens, span) { found.any(it => it.span == span) }
      }
    }

    found.append(mark.find(tokens).map(span => Found { number: index + 1, span }))
  }

  found
}

fn cut(text: Str, part: Span, found: [Found]) -> List<Piece> {
  require part.start <= part.end <= text.size
  claim spelled(result) == text.bytes[part.start..part.end]
  claim painted(result).size == part.end - part.start
  claim every at, is_marked in painted(result) {
    is_marked == found.any(it => it.span.has(part.start + at))
  }

  ends = piece_ends(part, found)
  var pieces = List<Piece>(), start = part.start
  for index, end in ends {
    invariant start == if index == 0 { part.start } else { ends[index - 1] }
    invariant spelled(pieces) == text.bytes[part.start..start]
    invariant painted(pieces).size == start - part.start

    if end == start { continue }
    pieces.push(Piece {
      text: text[start..end],
      is_marked: found.any(it => it.span.has(start)),
      label: found.filter(it => it.span.end == end).map(it => "{it.number}").join(","),
    })

    start = end
  }

  pieces
}

// A piece ends wherever a highlight starts or ends.
fn piece_ends(part: Span, found: [Found]) -> List<Size> {
  require part.start <= part.end
  claim result.last() == part.end and every end in result { part.start <= end <= part.end }
  claim every i in 0..result.size {
    every j in i..result.size { result[i] <= result[j] }
  }

  claim every it in found {
    if part.has(it.span.start) { result.has(it.span.start) }
  }

  claim every it in found {
    if part.has(it.span.end) { result.has(it.span.end) }
  }

  edges = found.map(it => it.span.start) + found.map(it => it.span.end)
  edges.filter(edge => part.has(edge)).sorted() + [part.end]
}
