// The frame and the fields that the forms share.
import text_search
import unicode
import widgets/combobox { MultiSelect, Option }
import widgets/dialog
import ../parts/leave_guard { LeaveGuard }
import ../rules/changes { Change }
import ../rules/register { Id }
import ../store
import ./editing

// How to delete the record, and what to say once it has gone.
pub data Removal { change: Change, message: Text }

// `change` is what saving would do now, and `problem` is why that would be refused. `warning` says
// what saving would cost. Those two stay in view with the buttons, while the fields scroll.
// `on.save` is given the change once there's no problem, and has to make it.
pub view FormDialog(
  title: Str,
  change: Change,
  problem: Text?,
  warning: Text? = none,
  removal: Removal? = none,
  on.save: Change,
  children: view(),
) {
  var untouched = change
  var has_tried = false

  live refusal: Text? = if @has_tried { problem } else { none }

  // A notice takes its room from the fields, which could hide the one that has the focus. So each
  // field that can bring one up, by a tick or by Enter, has an id.
  task keep_focus_in_view {
    restart on warning, @refusal

    if warning is none and @refusal is none { return }
    for (id, _) in Window.find(".fields [id]:focus", "id") { Window.scroll_into_view(id) }
  }

  fn save() {
    @has_tried = true
    if problem is not none { return }
    on.save(change)
    editing.close()
  }

  // Escape is easy to press by mistake, so it asks before it throws any work away.
  action dismiss() {
    skip if running

    if change == @untouched
        or await dialog.confirm(
          "Discard what you've entered?",
          accept: "Discard",
          decline: "Keep editing",
          is_destructive: true,
        ) {
      editing.close()
    }
  }

  <LeaveGuard is_on={change != @untouched}/>
  <dialog.AlertDialog class="record-form" aria-label={title} on.close={dismiss()}>
    <form on.submit={save()}>
      <div class="fields">
        <h2>{title}</h2>
        children()
      </div>
      if warning is some(message) { <p class="alert warning" role="status">{message}</p> }
      if @refusal is some(message) { <p class="alert danger" role="alert">{message}</p> }
      <footer>
        if removal is some(it) {
          <button
            type="button"
            class="danger ghost delete"
            on.click={
              store.change_and_say(it.change, it.message)
              editing.close()
            }
          >
            "Delete"
          </button>
        }
        <button type="button" on.click={editing.close()}>"Cancel"</button>
        <button class="primary">"Save"</button>
      </footer>
    </form>
  </dialog.AlertDialog>
}

pub view NameField(edit name: Text, placeholder: Str, label: Str = "Name") {
  <label>
    {label} <input
      id="record-name"
      value={edit @name}
      placeholder={placeholder}
      maxlength="100"
      autocomplete="off"
      autofocus
    />
  </label>
}

// Why a name can't be used, given the names of the other records of its kind.
pub fn name_problem(name: Str, noun: Str, others: [Text] = []) -> Text? {
  if unicode.trim(name).is_empty() { return "Give the {noun} a name." }
  twin = try others.first_where(other => unicode.name_key(other) == unicode.name_key(name))
  "There's already a {noun} called “{twin}”."
}

pub data Choice { id: Id, label: Text }

// Picks any number of records, by typing or from a list. Its `pattern` keeps the form from being
// saved while there are words in it that were typed but never picked.
pub view Picker(id: HtmlName, label: Str, hint: Str, choices: List<Choice>, edit ids: List<Id>) {
  var search = ""

  <div class="picker">
    <label for={id}>{label}</label>
    <MultiSelect
      id={id}
      placeholder="Pick from the list…"
      pattern=" *"
      title="Pick one from the list, or clear these words."
      aria-describedby="{id}-hint"
      chosen={@ids.filter_map(chosen => choices.first_where(it => it.id == chosen)).map(option_for)}
      options={choices.filter(it => text_search.contains(it.label, @search)).map(option_for)}
      on.search={@search = value}
      on.change={@ids = value.filter_map(option => option.value.to_int())}
    />
    <small id="{id}-hint" class="muted">{hint}</small>
  </div>
}

fn option_for(choice: Choice) -> Option { Option { value: "{choice.id}", label: choice.label } }
