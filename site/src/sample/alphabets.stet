// The languages that a new register starts with. They're a starting point for a foundry's own
// research, and not an authority.
import unicode
import ../rules/language { Language }
import ../rules/language_list
import ../rules/letters { with_capitals }

const russian = "а б в г д е ё ж з и й к л м н о п р с т у ф х ц ч ш щ ъ ы ь э ю я"
const cyrillic = "а б в г д е ж з к л м н о п р с т у ф х ц ч ш"

pub fn languages() -> List<Language> {
  [
    latin("Afrikaans", "á â é è ê ë í î ï ó ô ö ú û"),
    latin("Albanian", "ç ë"),
    latin("Azerbaijani", "ç ə ğ ı İ ö ş ü"),
    latin("Basque", "ç ñ ü"),
    language("Belarusian", "{cyrillic} ё і й ў ы ь э ю я ’"),
    language(
      "Bulgarian",
      "{cyrillic} и й щ ъ ь ю я ѝ",
      check: "Bulgarian has its own shapes for в, д, ж, к, л and others.",
    ),
    latin("Catalan", "à ç é è í ï ó ò ú ü ·"),
    latin("Crimean Tatar", "â ç ğ ı İ ñ ö ş ü"),
    latin("Croatian", "č ć đ š ž"),
    latin("Czech", "á č ď é ě í ň ó ř š ť ú ů ý ž"),
    latin("Danish", "æ ø å é"),
    latin("Dutch", "á é è ë í ï j́ ó ö ú ü"),
    latin("English", ""),
    latin("Esperanto", "ĉ ĝ ĥ ĵ ŝ ŭ"),
    latin("Estonian", "ä õ ö ü š ž"),
    latin(
      "Ewe",
      "ɖ ɛ ƒ ɣ ŋ ɔ ʋ ã ẽ ɛ̃ ĩ õ ɔ̃ ũ",
      check: "Capital Ŋ should be a large ŋ, and ƒ shouldn't look like a florin.",
    ),
    latin("Faroese", "á ð í ó ú ý æ ø"),
    latin("Finnish", "å ä ö š ž"),
    latin("French", "à â æ ç é è ê ë î ï ô œ ù û ü ÿ « »"),
    latin("Fula", "ɓ ɗ ŋ ñ ƴ"),
    latin("German", "ä ö ü ß"),
    language("Greek", "α β γ δ ε ζ η θ ι κ λ μ ν ξ ο π ρ σ ς τ υ φ χ ψ ω ά έ ή ί ό ύ ώ ϊ ϋ ΐ ΰ"),
    latin("Guarani", "á ã é ẽ g̃ í ĩ ñ ó õ ú ũ ý ỹ ’"),
    latin("Hausa", "ɓ ɗ ƙ ƴ ʼ"),
    latin("Hawaiian", "ā ē ī ō ū ʻ"),
    latin("Hungarian", "á é í ó ö ő ú ü ű"),
    latin("Icelandic", "á ð é í ó ú ý þ æ ö"),
    latin("Igbo", "ị ṅ ọ ụ"),
    latin("Irish", "á é í ó ú"),
    latin("Italian", "à é è ì ó ò ù"),
    language("Kazakh", "{russian} ә ғ қ ң ө ұ ү һ і"),
    latin("Kurmanji", "ç ê î ş û"),
    language("Kyrgyz", "{russian} ң ө ү"),
    latin("Latvian", "ā č ē ģ ī ķ ļ ņ š ū ž"),
    latin("Lingala", "ɛ ɔ á é ɛ́ í ó ɔ́ ú â ê ɛ̂ î ô ɔ̂"),
    latin("Lithuanian", "ą č ę ė į š ų ū ž"),
    language(
      "Macedonian",
      "{cyrillic} и ѓ ѕ ј љ њ ќ џ ѐ ѝ",
      check: "б, and the italic г, д, п and т, differ from Russian.",
    ),
    latin("Maltese", "à è ì ò ù ċ ġ ħ ż"),
    latin("Māori", "ā ē ī ō ū"),
    language("Mongolian", "{russian} ө ү"),
    latin(
      "Navajo",
      "á ą ą́ é ę ę́ í į į́ ó ǫ ǫ́ ł ń ʼ",
      check: "The ogonek hangs from the middle of the letter, unlike in Polish.",
    ),
    latin("Northern Sami", "á č đ ŋ š ŧ ž"),
    latin("Norwegian", "æ ø å à é ó ò ô"),
    latin(
      "Polish",
      "ą ć ę ł ń ó ś ź ż",
      check: "The kreska is steeper than an acute, and the ogonek joins its letter.",
    ),
    latin("Portuguese", "á â ã à ç é ê í ó ô õ ú"),
    latin("Romanian", "ă â î ș ț"),
    language("Russian", russian),
    latin("Samoan", "ā ē ī ō ū ʻ"),
    language(
      "Serbian",
      "{cyrillic} и ђ ј љ њ ћ џ",
      check: "б, and the italic г, д, п and т, differ from Russian.",
    ),
    latin("Slovak", "á ä č ď é í ĺ ľ ň ó ô ŕ š ť ú ý ž"),
    latin("Slovene", "č š ž"),
    latin("Spanish", "á é í ñ ó ú ü ¡ ¿"),
    latin("Swahili", ""),
    latin("Swedish", "å ä ö é"),
    language("Tatar", "{russian} ә ө ү җ ң һ"),
    latin("Tongan", "á é í ó ú ā ē ī ō ū ʻ"),
    latin("Turkish", "â ç ğ ı İ î ö ş û ü"),
    latin("Turkmen", "ä ç ň ö ş ü ý ž"),
    language("Ukrainian", "{cyrillic} ґ є и і ї й щ ь ю я ʼ"),
    latin("Uzbek", "ʻ ʼ"),
    latin(
      "Vietnamese",
      "à ả ã á ạ ă ằ ẳ ẵ ắ ặ â ầ ẩ ẫ ấ ậ đ è ẻ ẽ é ẹ ê ề ể ễ ế ệ ì ỉ ĩ í ị ò ỏ õ ó ọ ô ồ ổ ỗ ố ộ ơ ờ ở ỡ ớ ợ ù ủ ũ ú ụ ư ừ ử ữ ứ ự ỳ ỷ ỹ ý ỵ",
      check: "Stacked accents have to stay distinct, and clear the line above.",
    ),
    latin("Welsh", "á à â ä é è ê ë í ì î ï ó ò ô ö ú ù û ü ẃ ẁ ŵ ẅ ý ỳ ŷ ÿ"),
    latin("Wolof", "à é ë ñ ŋ ó"),
    latin(
      "Yoruba",
      "á à é è ẹ ẹ́ ẹ̀ í ì ń ǹ ó ò ọ ọ́ ọ̀ ṣ ú ù",
      check: "Tone marks have to sit squarely over the dotted vowels.",
    ),
  ]
}

fn latin(name: Str, beyond_z: Str, check: Str = "") -> Language {
  language(name, "U+0061-007A {beyond_z}", check: check)
}

// `check` is what a native reader has to look at, if one has to.
fn language(name: Str, small_letters: Str, check: Str = "") -> Language {
  letters = language_list.read(small_letters) catch _ { panic("{name}'s letters can't be read") }
  Language {
    id: id_for(name),
    name,
    letters: with_capitals(letters),
    needs_reader: not check.is_empty(),
    note: check,
  }
}

pub fn id_for(name: Str) -> Text { unicode.lower(name).replace(" ", "-") }
