// Draws a phrase. A browser would run two right-to-left names together and swap them round their
// arrow, so each is set apart from the text around it.
import ./phrase { Phrase }

pub view PhraseView(phrase: Phrase) {
  <span>
    for i, piece in phrase.pieces key i {
      match piece {
        :words(text) => "{text}"
        :direction(from, to) => <span class="direction">
          <bdi>{from}</bdi>" → "<bdi>{to}</bdi>
        </span>
      }
    }
  </span>
}
