import ../store
import ./editing
import ./section_form { SectionForm }

// Draws whichever form is open. Forms always edit the register itself, and never a preview.
pub view OpenForm() {
  subject = editing.subject else return

  match subject {
    :section(id, at) => <SectionForm key={id} register={store.register} id={id} after={at}/>
  }
}
