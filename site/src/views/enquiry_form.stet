// Adds an enquiry, or changes what one asks for.
import page
import router
import unicode
import widgets/combobox { MultiSelect, Option }
import ../rules/changes { Change }
import ../rules/enquiry { Enquiry, Prose, max_text_characters }
import ../rules/language { LanguageId, language_called, languages_matching }
import ../rules/merges { merged, merged_set }
import ../rules/prose { letters_in }
import ../store
import ./change_dialog { ChangeDialog }
import ./list_field { ListField }

pub view EnquiryForm(enquiry: read Enquiry?, on.close) {
  var opened: Enquiry? = copy enquiry
  var id = copy (enquiry?.id else page.uuid())
  var name = copy (enquiry?.name else "")
  var text: Text = copy (enquiry?.text else "")
  var chosen = store.register.languages
    .filter(it => enquiry is some(saved) and saved.languages.has(it.id))
    .map(it => Option { value: it.id, label: it.name })
  var has_chosen = false
  var picked = Set<LanguageId>()
  var typed = ""
  var is_browsing = true
  live has_words = not unicode.trim(@typed).is_empty()
  live repeated = if language_called(store.register.languages, @typed) is some(language) {
    @chosen.first_where(it => it.value == language.id)
  } else {
    none
  }

  // Enter picks the first option, so there's none for a name that's already listed, or for a box
  // that has just been cleared.
  live options = if @repeated is none and (@has_words or @is_browsing) {
    languages_matching(store.register.languages, @typed)
      .map(it => Option { value: it.id, label: it.name })
  } else {
    []
  }

  live no_options = if @repeated is some(option) {
    "{option.label} is already listed."
  } else if @has_words {
    "No language has that name."
  } else {
    ""
  }

  live prose = Prose.of(@text)
  live letter_count = if @prose is some(prose) { letters_in(prose).size } else { none }

  fn choose(options: [Option]) {
    @picked =
      Set.of(options.filter(it => @picked.has(it.value) or not @chosen.has(it)).map(it => it.value))
    (@chosen, @has_chosen) = (options, true)
  }

  fn changes() -> List<Change>? {
    if enquiry is none and @name.is_blank() { return none }
    edited = Enquiry {
      id: @id,
      name: unicode.trim(@name),
      languages: Set.of(@chosen.map(it => it.value)),
      text: try @prose,
    }

    if @opened is some(opened) and enquiry is some(latest) {
      return [Change.save_enquiry(merged_enquiry(opened, edited, latest, @picked))]
    }

    [Change.save_enquiry(edited)]
  }

  <ChangeDialog
    title={if enquiry is some(saved) { "Edit {saved.name}" } else { "Add an enquiry" }}
    accept={if enquiry is none { "Add" } else { "Save" }}
    changes={changes()}
    has_picks={@has_chosen}
    unfinished={
      if @has_words { "Pick a language, or clear the box under “Their languages”." } else { none }
    }
    on.done={if @opened is none { router.push("/enquiries/{@id}") }}
    on.close={on.close()}
  >
    <label>"Name" <input value={edit @name} autofocus/></label>
    <fieldset>
      <legend>"Their languages"</legend>
      <MultiSelect
        aria-label="Their languages"
        placeholder="Type to find one"
        chosen={@chosen}
        options={@options}
        no_options={@no_options}
        on.search={(@typed, @is_browsing) = (value, false)}
        on.click={@is_browsing = true}
        on.keydown.down={@is_browsing = true}
        on.keydown.up={@is_browsing = true}
        on.change={choose(value)}
      />
    </fieldset>
    <ListField
      label="Their text"
      text={edit @text}
      problem={if @prose is none { too_long(@text) } else { none }}
      placeholder="Some of their own words, just as they spell them"
      dir="auto"
    />
    if @letter_count is some(count) {
      <p class="tally muted">{count.with_noun("different letter", "different letters")}</p>
    }
  </ChangeDialog>
}

// A language that was taken out and picked again counts as an edit, though it ends as it began.
fn merged_enquiry(
  opened: Enquiry,
  edited: Enquiry,
  latest: Enquiry,
  picked: Set<LanguageId>,
) -> Enquiry {
  Enquiry {
    id: latest.id,
    name: merged(opened.name, edited.name, latest.name),
    languages: merged_set(opened.languages, edited.languages, latest.languages).union(picked),
    text: merged(opened.text, edited.text, latest.text),
  }
}

fn too_long(text: Str) -> Text {
  "That's {text.char_count().with_commas()} characters, and a text can have up to {max_text_characters.with_commas()}."
}
