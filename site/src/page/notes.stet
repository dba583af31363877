// The journal's latest notes.
import ./cards { Swatch }
import ./naming { Sentence }
import ./reports

pub view Notes() {
  <div class="notes" role="log" aria-label="Field notes">
    for note in reports.notes {
      <p><Swatch tint={note.tint}/><Sentence text={note.text}/></p>
    }
  </div>
}
