// Adds an enquiry, or changes what one asks for.
import page
import router
import unicode
import ../rules/changes { Change }
import ../rules/enquiry { Enquiry, Prose, max_text_characters }
import ../rules/language { LanguageId }
import ../rules/merges { merged, merged_set }
import ../rules/prose { letters_in }
import ../store
import ./change_dialog { ChangeForm }
import ./form_dialog { FormDialog }
import ./language_picker { LanguagePicker, Listed }
import ./list_field { ListField }

pub view EnquiryForm(enquiry: read Enquiry?, on.close) {
  var opened: Enquiry? = copy enquiry
  var id = copy (enquiry?.id else page.uuid())
  var name = copy (enquiry?.name else "")
  var text: Text = copy (enquiry?.text else "")
  var languages = store.register.languages
    .filter(it => enquiry is some(saved) and saved.languages.has(it.id))
    .map(it => Listed { id: it.id, name: it.name, is_new: false })
  var has_words = false
  var is_edited = false
  var has_tried = false
  live title = if enquiry is some(saved) { "Edit {saved.name}" } else { "Add an enquiry" }
  live prose = Prose.of(@text)
  live letter_count = if @prose is some(prose) { letters_in(prose).size } else { none }

  fn changes() -> List<Change>? {
    if enquiry is none and @name.is_blank() { return none }
    edited = Enquiry {
      id: @id,
      name: unicode.trim(@name),
      languages: Set.of(@languages.map(it => it.id)),
      text: try @prose,
    }

    if @opened is some(opened) and enquiry is some(latest) {
      picked = Set.of(@languages.filter(it => it.is_new).map(it => it.id))
      return [Change.save_enquiry(merged_enquiry(opened, edited, latest, picked))]
    }

    [Change.save_enquiry(edited)]
  }

  // A pick sends no input event, so a ChangeDialog wouldn't know of that edit.
  <FormDialog title={@title} is_edited={@is_edited} on.close={on.close()}>
    <ChangeForm
      title={@title}
      accept={if enquiry is none { "Add" } else { "Save" }}
      changes={changes()}
      is_paused={@has_words}
      on.input={(@is_edited, @has_tried) = (true, false)}
      on.submit={@has_tried = true}
      on.done={if @opened is none { router.push("/enquiries/{@id}") }}
      on.close={on.close()}
    >
      <label>"Name" <input value={edit @name} autofocus/></label>
      <LanguagePicker
        label="Their languages"
        listed={@languages}
        on.change={(@languages, @is_edited) = (value, true)}
        on.words={@has_words = value}
      />
      <ListField
        label="Their text"
        text={edit @text}
        problem={if @prose is none { too_long(@text) } else { none }}
        placeholder="Some of their own words, just as they spell them"
        dir="auto"
      />
      if @letter_count is some(count) {
        <p class="tally muted">{count.with_noun("different letter", "different letters")}</p>
      }
      if @has_tried and @has_words {
        <p class="alert danger" role="alert">
          "Pick a language, or clear the box under “Their languages”."
        </p>
      }
    </ChangeForm>
  </FormDialog>
}

// A language that was taken out and picked again counts as an edit, though it ends as it began.
fn merged_enquiry(
  opened: Enquiry,
  edited: Enquiry,
  latest: Enquiry,
  picked: Set<LanguageId>,
) -> Enquiry {
  Enquiry {
    id: latest.id,
    name: merged(opened.name, edited.name, latest.name),
    languages: merged_set(opened.languages, edited.languages, latest.languages).union(picked),
    text: merged(opened.text, edited.text, latest.text),
  }
}

fn too_long(text: Str) -> Text {
  "That's {text.char_count().with_commas()} characters, and a text can have up to {max_text_characters.with_commas()}."
}
