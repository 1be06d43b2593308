// Starts a new style from one that the family already has.
import page
import unicode
import ../rules/changes { Change }
import ../rules/duplicates { left_behind, name_for_duplicate }
import ../rules/family { Family }
import ../rules/style { Duplicate, Style }
import ../rules/wording { and_list }
import ../store
import ./change_dialog { ChangeDialog }

// `opened` is the source as it was when the form opened. The change names it just by its id, so
// it's copied as it stands at the save.
pub view DuplicateForm(family: Family, opened: Style, on.close) {
  var id = page.uuid()
  var name = name_for_duplicate(family, opened.name)
  var is_included = opened.is_included
  live source = family.styles.first_where(it => it.id == opened.id)
  live duplicate = Duplicate { id: @id, name: unicode.trim(@name), is_included: @is_included }

  <ChangeDialog
    title="Duplicate {@source?.name else opened.name}"
    accept="Save"
    changes={[Change.in_family(family.id, :duplicate_style(opened.id, @duplicate))]}
    on.close={on.close()}
  >
    <label>"Name" <input value={edit @name} autofocus/></label>
    <label><input type="checkbox" role="switch" checked={edit @is_included}/>"Included"</label>
    if @source is some(style) { <WhatItGets source={style}/> }
  </ChangeDialog>
}

// The preview is about the family, so it says nothing of a duplicate that's left out.
view WhatItGets(source: Style) {
  languages = store.register.languages
  waiting = left_behind(source, languages).map(it => it.name)
  rejected = languages.filter(it => source.review(it) == :rejected).map(it => it.name)

  <p class="muted gets">
    "It starts with the same {source.characters.size.with_noun("character", "characters")}."
    if not source.positioned.is_empty() or source.checks.any((_, it) => it.report.is_approved) {
      " Positioned accents and readers' approvals aren't copied, since each style needs its own."
    }
    if not waiting.is_empty() {
      " Until they're recorded, it won't support {and_list(waiting)}."
    }
    if not rejected.is_empty() {
      " It stays turned down for {and_list(rejected)}, until that's changed under Readers."
    }
  </p>
}
