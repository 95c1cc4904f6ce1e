// The register that's open. It's saved in the browser at each change, and any change can be undone.
import page
import storage
import extra/undo { History }
import widgets/toasts
import ./rules/changes { Change }
import ./rules/file_format
import ./rules/register { Register }
import ./sample { sample }
import ./wording { test_again_sentence }

const most_undo_steps = 200

var history = History<Register>.new(max_steps: most_undo_steps)
var area = choose_area()

live saved = storage.slot(
  "register",
  sample,
  from_text: file_format.from_text,
  area: @area,
  shows_notice: false,
  on.outside_change: forget_history(),
)

pub live register = @saved.value
pub live can_undo = @history.can_undo()
pub live can_redo = @history.can_redo()
pub live has_save_failed = @saved.has_failed
pub live is_unreadable = @saved.is_unreadable

// Only :unsent outlasts a crash. An earlier version of the page saved in :local, so a register
// that's only there is copied over, or used where it is if there's no room for a copy.
fn choose_area() -> page.StorageArea {
  if Storage.get(:unsent, "register") is not none { return :unsent }
  text = Storage.get(:local, "register") else return :unsent
  if Storage.set(:unsent, "register", text) { :unsent } else { :local }
}

// Says nothing, unless the change takes tests away.
pub fn change(wanted: Change) { change_and_say(wanted, "") }

// Makes a change whose subject then leaves the screen, so it says what happened.
pub fn change_and_say(wanted: Change, message: Str) { change_and_describe(wanted, _ => message) }

// The same, where the words depend on the register that the change leaves.
pub fn change_and_describe(wanted: Change, describe: fn(Register) -> Text) {
  (before, taken) = @saved.change(register => {
    earlier = copy register
    (earlier, changes.apply(edit register, wanted))
  })

  news = "{describe(@register)} {test_again_sentence(@register, taken)}".trim()
  if remember(before) and not news.is_empty() { offer_undo(news, retests: taken.size) }
}

pub fn replace_register(next: Register, message: Str) {
  // Whatever is saved has to be accepted at the next reload.
  proved require next.is_sound()

  before = copy @register
  save(next)
  if remember(before) { offer_undo(message) }
}

pub fn undo() {
  offer_undo.stop()
  step_back()
}

pub fn redo() {
  offer_undo.stop()
  var next = copy @register
  if @history.redo(edit next) { save(next) }
}

fn step_back() {
  var previous = copy @register
  if @history.undo(edit previous) { save(previous) }
}

// After a failed save, this tab doesn't hear of another's. `set` would then erase that work, where
// `change` goes on failing.
fn save(next: Register) { @saved.change(register => register = copy next) }

// The toast's Undo takes back the latest change, so the toast goes as soon as there's a later one.
// Otherwise it stays long enough to read each retest that it names.
action offer_undo(message: Text, retests: Int = 0) {
  restart if running

  if await toasts.show_with_button(message, "Undo that", duration: 10s + 2s * retests) {
    step_back()
  }
}

fn remember(take before: Register) -> Bool {
  if before == @register { return false }
  offer_undo.stop()
  @history.record(before)
  true
}

// Undoing past another tab's change would erase it.
fn forget_history() {
  offer_undo.stop()
  @history.clear()
}
