// Records what a native reader said.
import locale
import unicode
import ../rules/changes { Change, in_style }
import ../rules/family { Family }
import ../rules/language { Language }
import ../rules/language_answers { reader_said }
import ../rules/style { Report, Style, StyleId }
import ../store
import ./change_dialog { ChangeDialog }

pub view CheckForm(family: Family, style: Style, language: Language, on.close) {
  // A letter that another tab adds or draws from now on isn't one that the reader was shown.
  var as_read = copy language
  var styles_as_read = copy family.styles
  var today = locale.local_date(Clock.now())
  var reader = ""
  var date = @today

  // There's no default, so that an approval is never recorded by oversight.
  var is_approved: Bool? = none
  var note = ""
  var style_ids = Set<StyleId>.of([style.id])
  live ready = family.styles.filter(it => it.covers(@as_read))
  live is_in_future = @date is some(day) and @today is some(today) and day > today

  fn changes() -> List<Change>? {
    report = Report {
      reader: unicode.trim(@reader),
      date: try @date,
      is_approved: try @is_approved,
      note: unicode.trim(@note),
    }

    checked = @ready.filter(it => @style_ids.has(it.id))
    if report.reader.is_empty() or checked.is_empty() or @is_in_future { return none }
    var all = List<Change>()
    for it in checked {
      seen = try as_seen_in(it, @styles_as_read, @as_read)
      all.push(in_style(family.id, it.id, :record_check(seen, report)))
    }

    all
  }

  fn remove_check() {
    store.request("Remove the {language.name} check of {style.name}", [
      in_style(family.id, style.id, :remove_check(language.id)),
    ])
    on.close()
  }

  <ChangeDialog
    title="Record a reader's check of {language.name}"
    accept="Record"
    changes={changes()}
    on.close={on.close()}
  >
    if not language.note.is_empty() { <p class="muted">{language.note}</p> }
    if style.checks.has(language.id) {
      <div class="intro">
        <p class="on-record">"{style.name}: {reader_said(style, language, :staff)}"</p>
        <button type="button" class="small" on.click={remove_check()}>"Remove that check"</button>
      </div>
    }
    <div class="columns" style.--column-width="12rem">
      <label>"Reader's name" <input value={edit @reader} autofocus/></label>
      <label>"Date" <input type="date" value={edit @date}/></label>
    </div>
    if @is_in_future {
      <p class="alert danger" role="alert">"That date hasn't come yet."</p>
    }
    <fieldset>
      <legend>"Styles that they read"</legend>
      <div class="row">
        for choice in @ready {
          <label>
            <input
              type="checkbox"
              checked={@style_ids.has(choice.id)}
              on.change={
                if checked { @style_ids.add(choice.id) } else { @style_ids.swap_remove(choice.id) }
              }
            />
            {choice.name}
          </label>
        }
      </div>
    </fieldset>
    <fieldset>
      <legend>"Their verdict"</legend>
      <div class="row">
        <label>
          <input
            type="radio"
            name="verdict"
            checked={@is_approved == true}
            on.change={@is_approved = true}
          />
          "It reads well"
        </label>
        <label>
          <input
            type="radio"
            name="verdict"
            checked={@is_approved == false}
            on.change={@is_approved = false}
          />
          "It needs work"
        </label>
      </div>
    </fieldset>
    <p class="muted vouching">
      "By entering an approval, you vouch that the reader saw the style as it now is."
    </p>
    <label>"Their comments, if any" <input value={edit @note}/></label>
  </ChangeDialog>
}

// The language without the letters that were only positioned when the style was read, and have
// been drawn since. Returns none if that's all of them.
fn as_seen_in(style: Style, styles_as_read: [Style], language: Language) -> Language? {
  earlier = styles_as_read.first_where(it => it.id == style.id) else return language
  letters = language.letters.filter(
    it => earlier.characters.has(it)
      or not earlier.positioned.has(it)
      or not style.characters.has(it)
  )
  if letters.is_empty() { none } else { Language { ..language, letters } }
}
