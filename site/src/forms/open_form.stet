import ../store
import ./barrier_form { BarrierForm }
import ./copy_form { CopyForm }
import ./editing
import ./game_form { GameForm }
import ./section_form { SectionForm }
import ./setting_form { SettingForm }
import ./setup_form { SetupForm }

// Draws whichever form is open. Forms always edit the register itself, and never a preview.
pub view OpenForm() {
  subject = editing.subject else return

  match subject {
    :section(id, at) => <SectionForm key={id} register={store.register} id={id} after={at}/>
    :barrier(id, at) => <BarrierForm key={id} register={store.register} id={id} at={at}/>
    :setting(id, at) => <SettingForm key={id} register={store.register} id={id} at={at}/>
    :game => <GameForm current={store.register.game}/>
    :setup(id) => <SetupForm key={id} register={store.register} id={id}/>
    :setup_copy(id, original) => <CopyForm
      key={id}
      register={store.register}
      id={id}
      original={original}
    />
  }
}
