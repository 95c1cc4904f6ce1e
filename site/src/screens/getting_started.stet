// What the first screen says to someone who's new here, or whose register is still empty.
import icons { Icon }
import ../file_menu
import ../forms/editing
import ../rules/register { Register }

pub view SampleNote() {
  <section class="sample" aria-label="About this page">
    <p>
      <strong>"This game is a made-up sample."</strong>
      " Pick a setup to see how far it gets, or a section on the map to record what you found there."
    </p>
    <button class="small" on.click={file_menu.start_blank()}>"Start your own"</button>
  </section>
}

// A trace needs a section and a setup, so this is shown until there's one of each.
pub view FirstSteps(register: Register) {
  <section class="panel steps">
    <h1>{register.game}</h1>
    <p class="muted">
      "Add a setup and a section, and the map will appear. Barriers and settings can follow as you play."
    </p>
    <ol class="bare-list loose">
      <Step
        is_done={not register.setups.is_empty()}
        label="Add a play setup"
        on.begin={editing.open(:setup(editing.new_id()))}
      >
        "A way of playing, such as one-handed or without sound."
      </Step>
      <Step
        is_done={not register.sections.is_empty()}
        label="Add a section"
        on.begin={editing.open(:section(editing.new_id(), none))}
      >
        "Begin with the first thing that a player sees, such as the title screen."
      </Step>
    </ol>
  </section>
}

view Step(is_done: Bool, label: Str, on.begin, children: view()) {
  <li>
    <button class.primary={not is_done} on.click={on.begin()}>
      <Icon name={if is_done { icons.check } else { icons.plus }}/>
      {label}
    </button>
    <span>
      children() if is_done { <strong class="success">" Done."</strong> }
    </span>
  </li>
}
