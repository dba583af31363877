// The journal's latest notes.
import ./cards { Swatch }
import ./naming { Sentence }
import ./session

pub view Notes() {
  <div class="notes" role="log" aria-label="Field notes">
    for note in session.notes {
      <p><Swatch tint={note.tint}/><Sentence text={note.text}/></p>
    }
  </div>
}
