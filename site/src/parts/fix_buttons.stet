import icons { Icon }
import ../rules/register { Id }
import ../store
import ../viewing

// The buttons that preview a barrier's fix, and that record it. They go by the register itself,
// since a barrier that's being previewed only looks fixed.
pub view FixButtons(id: Id) {
  barrier = store.register.barrier(id) else return

  if barrier.is_fixed {
    <button
      class="small"
      aria-label="Reopen: {barrier.name}"
      on.click={store.change(:set_fixed(id, false))}
    >
      "Reopen"
    </button>
  } else {
    is_previewed = viewing.is_previewed(id)
    <button
      class="small"
      aria-label="Preview fix: {barrier.name}"
      aria-pressed={is_previewed}
      on.click={viewing.set_previewed(id, not is_previewed)}
    >
      <Icon name={icons.flask_conical}/>
      "Preview fix"
    </button>
    <MarkFixedButton id={id} name={barrier.name}/>
  }
}

pub view MarkFixedButton(id: Id, name: Str) {
  <button class="small" aria-label="Mark fixed: {name}" on.click={mark_fixed(id, name)}>
    "Mark fixed"
  </button>
}

fn mark_fixed(id: Id, name: Str) {
  store.change_and_say(:set_fixed(id, true), "Marked “{name}” as fixed.")
  viewing.set_previewed(id, false)
}
