// Lists an enquiry's languages, which are picked by typing their names or from a list.
import unicode
import widgets/combobox { MultiSelect, Option }
import ../rules/language { LanguageId, language_called, languages_matching }
import ../store

// It's new if it was picked while the form was open, even after being taken out.
pub data Listed { id: LanguageId, name: Text, is_new: Bool }

// `on.words` says whether the box has words in it, which aren't a language until one is picked.
pub view LanguagePicker(label: Str, listed: [Listed], on.change: List<Listed>, on.words: Bool) {
  var typed = ""
  var is_browsing = true
  live has_words = not unicode.trim(@typed).is_empty()
  live repeated = if language_called(store.register.languages, @typed) is some(language) {
    listed.first_where(it => it.id == language.id)
  } else {
    none
  }

  // Enter picks the first option, so there's none for a name that's already listed, or for a box
  // that has just been cleared.
  live options = if @repeated is none and (@has_words or @is_browsing) {
    languages_matching(store.register.languages, @typed)
      .map(it => Option { value: it.id, label: it.name })
  } else {
    []
  }

  live no_options = if @repeated is some(language) {
    "{language.name} is already listed."
  } else if @has_words {
    "No language has that name."
  } else {
    ""
  }

  fn search(words: Str) {
    (@typed, @is_browsing) = (words, false)
    on.words(@has_words)
  }

  fn as_listed(option: Option) -> Listed {
    listed.first_where(it => it.id == option.value)
      else Listed { id: option.value, name: option.label, is_new: true }
  }

  <fieldset>
    <legend>{label}</legend>
    <MultiSelect
      aria-label={label}
      placeholder="Type to find one"
      chosen={listed.map(it => Option { value: it.id, label: it.name })}
      options={@options}
      no_options={@no_options}
      on.search={search(value)}
      on.click={@is_browsing = true}
      on.keydown.down={@is_browsing = true}
      on.keydown.up={@is_browsing = true}
      on.change={on.change(value.map(option => as_listed(option)))}
    />
  </fieldset>
}
