import icons { Icon }
import ../forms/editing
import ../rules/register { Id }

// Opens the form for a copy of this setup.
pub view DuplicateButton(id: Id, name: Str) {
  <button class="ghost small" aria-label="Duplicate: {name}" on.click={editing.duplicate(id)}>
    <Icon name={icons.copy_plus}/>"Duplicate"
  </button>
}
