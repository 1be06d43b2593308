// What a customer asks for: some of the register's languages, and some of their own words.
import ./language { LanguageId }
import ./prose { letters_in }

pub const max_text_characters = 20_000

pub type EnquiryId = Text
pub type Prose = Text where it.char_count() <= max_text_characters, "is too long"

pub data Enquiry {
  key id: EnquiryId,
  name: Text,
  languages: Set<LanguageId> = Set(),
  text: Prose = "",
}

pub fn Enquiry.asks_nothing(self) -> Bool { @languages.is_empty() and letters_in(@text).is_empty() }
