import locale
import ../rules/supper { Supper }

// His last note on a dish, as a slip of paper. It draws nothing if he has left none.
pub view NoteSlip(noted: Supper?) {
  supper = noted else return

  <figure class="note-slip">
    <figcaption>"Your note from {locale.date(supper.day)}"</figcaption>
    <blockquote>{supper.note}</blockquote>
  </figure>
}
