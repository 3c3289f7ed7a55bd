// Cuts a post into pieces that are marked and pieces that aren't.
import ../../share/content { Content }
import ../../share/marks { Mark, Span }
import ../../share/words

// `label` has the numbers of the marks that end with this piece, as in "1,3".
pub data Piece { text: Text, is_marked: Bool, label: Text }

pub data Highlighted { title: List<Piece>, body: List<Piece> }

data Found { number: Int, span: Span }

pub fn highlight(content: Content, marks: [Mark]) -> Highlighted {
  text = content.text()
  tokens = words.split(text)
  var found = List<Found>()
  for index, mark in marks {
    for span in mark.find(tokens) { found.push(Found { number: index + 1, span }) }
  }

  Highlighted {
    title: cut(text, Span { start: 0, end: content.title?.size else 0 }, found),
    body: cut(text, Span { start: text.size - content.body.size, end: text.size }, found),
  }
}

fn cut(text: Str, part: Span, found: [Found]) -> List<Piece> {
  edges = found.flat_map(it => [it.span.start, it.span.end]).filter(edge => part.has(edge))
  var pieces = List<Piece>(), start = part.start
  for end in edges.sorted() + [part.end] {
    if end == start { continue }
    pieces.push(Piece {
      text: text[start..end],
      is_marked: found.any(it => it.span.has(start)),
      label: found.filter(it => it.span.end == end).map(it => "{it.number}").join(","),
    })

    start = end
  }

  pieces
}
