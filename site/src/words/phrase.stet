// Words with directions among them. The page draws a phrase with PhraseView, which keeps each arrow
// pointing at its receiver.

pub data Phrase { pieces: List<Piece> }
pub type Piece = words(Text) | direction(from: Text, to: Text)

// This is for files, sorting and labels that are read aloud.
pub fn Phrase.plain(self) -> Text {
  @pieces
    .map(piece => match piece {
      :words(text) => text
      :direction(from, to) => "{from} → {to}"
    })
    .join("")
}

pub fn Phrase.followed_by(self, text: Str) -> Phrase { Phrase { pieces: @pieces + [:words(text)] } }
