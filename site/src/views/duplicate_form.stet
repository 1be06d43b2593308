// Starts a new style from one that the family already has.
import page
import unicode
import ../rules/changes { Change }
import ../rules/duplicates { name_for_duplicate }
import ../rules/family { Family }
import ../rules/style { Duplicate, Style }
import ./change_dialog { ChangeDialog }

// `opened` is the source as it was when the form opened. The change names it just by its id, so
// it's copied as it stands at the save.
pub view DuplicateForm(family: Family, opened: Style, on.close) {
  var id = page.uuid()
  var name = name_for_duplicate(family, opened.name)
  var is_included = opened.is_included
  live source = family.styles.first_where(it => it.id == opened.id)
  live duplicate = Duplicate { id: @id, name: unicode.trim(@name), is_included: @is_included }

  <ChangeDialog
    title="Duplicate {@source?.name else opened.name}"
    accept="Save"
    changes={[Change.in_family(family.id, :duplicate_style(opened.id, @duplicate))]}
    on.done={}
    on.close={on.close()}
  >
    <label>"Name" <input value={edit @name} autofocus/></label>
    <label><input type="checkbox" role="switch" checked={edit @is_included}/>"Included"</label>
  </ChangeDialog>
}
