// A post with its marked phrases highlighted, and the list of those phrases.
import ../../share/content { Body, Content }
import ../../share/marks { Mark }
import ./highlight { Piece, highlight }

pub view MarkedText(content: Content, marks: [Mark]) {
  live shown = highlight(content, marks)

  <div class="marked-text">
    if content.title is not none {
      <p class="prose title" dir="auto"><Pieces pieces={@shown.title}/></p>
    }
    <p class="prose" dir="auto"><Pieces pieces={@shown.body}/></p>
  </div>
}

// The style sheet draws the labels, so that they aren't part of what someone selects.
view Pieces(pieces: [Piece]) {
  for index, piece in pieces key index {
    if piece.is_marked { <mark data-label={piece.label}>{piece.text}</mark> } else { {piece.text} }
  }
}

// A field for a post's body. A textarea can't be highlighted, so it lies over a copy that is.
pub view MarkedField(label: Str, edit body: Text, marks: [Mark]) {
  live pieces = Body.of(@body).map(valid => highlight(Content { body: valid }, marks).body) else []

  <div>
    <label for="marked-field">{label}</label>
    <div class="overlay">
      <div class="prose" aria-hidden="true" dir="auto">
        for index, piece in @pieces key index {
          <span class.marked={piece.is_marked}>{piece.text}</span>
        }
      </div>
      <textarea
        id="marked-field"
        name="body"
        class="prose tall"
        dir="auto"
        value={edit @body}
      ></textarea>
    </div>
  </div>
}

// A row of an `<ol class="marks">`. Its children go at its end.
pub view MarkRow(number: Int, mark: Mark, children: view()) {
  <li>
    <span class="label">"{number}"</span>
    <div>
      <q class="prose">{mark.phrase}</q>
      <p class="reason">{mark.reason}</p>
    </div>
    children()
  </li>
}
