// Adding and renaming a family.
import page
import router
import unicode
import ../rules/changes { Change }
import ../rules/family { Family }
import ./change_dialog { ChangeDialog }

pub view NewFamily(on.close) {
  var id = page.uuid()
  var name = ""
  live family = Family { id: @id, name: unicode.trim(@name) }

  <ChangeDialog
    title="Add a family"
    accept="Add"
    changes={if @family.name.is_empty() { none } else { [Change.add_family(@family)] }}
    on.done={router.push("/families/{@id}?tab=styles")}
    on.close={on.close()}
  >
    <label>"Name" <input value={edit @name} autofocus/></label>
  </ChangeDialog>
}

pub view RenameFamily(family: Family, on.close) {
  var name = copy family.name

  <ChangeDialog
    title="Rename {family.name}"
    accept="Rename"
    changes={[Change.in_family(family.id, :rename(unicode.trim(@name)))]}
    on.close={on.close()}
  >
    <label>"Name" <input value={edit @name} autofocus/></label>
  </ChangeDialog>
}
