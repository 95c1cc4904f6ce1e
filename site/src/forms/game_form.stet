import unicode
import ../store
import ./follow { Follow }
import ./form_dialog { FormDialog, NameField, name_problem }

pub view GameForm(current: Text) {
  var name = current

  <Follow field={edit @name} saved={current}/>
  <FormDialog
    title="Name the game"
    change={:rename_game(unicode.trim(@name))}
    problem={name_problem(@name, "game")}
    on.save={store.change(value)}
  >
    <NameField name={edit @name} placeholder="The game that you're testing"/>
  </FormDialog>
}
