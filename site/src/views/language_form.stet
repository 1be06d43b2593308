// Adds a language, or changes what one needs.
import page
import unicode
import ../rules/changes { Change }
import ../rules/language { Language }
import ../rules/language_list
import ../rules/letters { with_capitals }
import ../rules/merges { merged, merged_set }
import ../rules/wording { spelled_out }
import ./change_dialog { ChangeDialog }
import ./list_field { ListField, read_language_list }

pub view LanguageForm(language: read Language?, on.close) {
  var opened: Language? = copy language
  var id = copy (language?.id else page.uuid())
  var name = copy (language?.name else "")
  var text = if language is some(saved) { language_list.write(saved.letters) } else { "" }
  var needs_reader = language?.needs_reader else false
  var note = copy (language?.note else "")
  live reading = read_language_list(@text)
  live letters = if @reading is :read(letters) { letters } else { [] }
  live combined = @letters.filter(letter => letter.char_count() > 1)
  live capitals_left_out = with_capitals(@letters).size - @letters.size

  fn changes() -> List<Change>? {
    if @letters.is_empty() or (language is none and @name.is_blank()) { return none }
    edited = Language {
      id: @id,
      name: unicode.trim(@name),
      letters: @letters,
      needs_reader: @needs_reader,
      note: unicode.trim(@note),
    }

    if @opened is some(opened) and language is some(latest) {
      return [Change.save_language(try merged_language(opened, edited, latest))]
    }

    [Change.save_language(edited)]
  }

  <ChangeDialog
    title={if language is some(saved) { "Edit {saved.name}" } else { "Add a language" }}
    accept={if language is none { "Add" } else { "Save" }}
    changes={changes()}
    on.close={on.close()}
  >
    <label>"Name" <input value={edit @name} autofocus/></label>
    <ListField
      label="Letters that it needs"
      text={edit @text}
      problem={@reading.problem()}
      placeholder="a-z ç ñ, or codes. Type a combination as it's written, as in ɛ́"
    />
    <div class="intro">
      <p class="tally">
        {@letters.size.with_noun("letter", "letters")}
        if not @combined.is_empty() { ". These have to be positioned: {spelled_out(@combined)}" }
      </p>
      <div class="row">
        if not @letters.has("a") {
          <button type="button" class="small" on.click={@text = "{a_to_z} {@text}"}>
            "Add a–z"
          </button>
        }
        if @capitals_left_out > 0 {
          <button
            type="button"
            class="small"
            on.click={@text = language_list.write(with_capitals(@letters))}
          >
            "Add {@capitals_left_out.with_noun("capital", "capitals")}"
          </button>
        }
      </div>
    </div>
    <label>
      <input type="checkbox" checked={edit @needs_reader}/>
      "A native reader has to approve each style"
    </label>
    if @needs_reader {
      <label>"What they should look at" <input value={edit @note}/></label>
    }
  </ChangeDialog>
}

// Returns none if the two edits leave it no letters between them.
fn merged_language(opened: Language, edited: Language, latest: Language) -> Language? {
  letters = merged_set(Set.of(opened.letters), Set.of(edited.letters), Set.of(latest.letters))
  if letters.is_empty() { return none }
  Language {
    id: latest.id,
    name: merged(opened.name, edited.name, latest.name),
    letters: letters.into_list(),
    needs_reader: merged(opened.needs_reader, edited.needs_reader, latest.needs_reader),
    note: merged(opened.note, edited.note, latest.note),
  }
}

const a_to_z = "a b c d e f g h i j k l m n o p q r s t u v w x y z"
