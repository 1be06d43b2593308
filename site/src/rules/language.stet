// What a language asks of a font.
import ./letters { Letter }

pub type LanguageId = Text

pub data Language {
  key id: LanguageId,
  name: Text,
  letters: List<Letter>,
  // Whether a native reader has to approve each style, and what they should look at.
  needs_reader: Bool = false,
  note: Text = "",
} where letters.size > 0, "needs at least one letter"
