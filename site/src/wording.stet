// Draws a phrase, with each name of a direction in an element of its own.
import ./words { Phrase }

pub view Wording(phrase: Phrase) {
  <span>
    for i, piece in phrase.pieces key i {
      match piece {
        :words(text) => "{text}"
        :direction(from, to) => <span class="direction">
          <span>{from}</span>" → "<span>{to}</span>
        </span>
      }
    }
  </span>
}
