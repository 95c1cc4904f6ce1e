// Downloads the register, or puts another in its place.
import browser
import icons { Icon }
import uploads
import widgets/dialog
import widgets/menus { Menu, MenuItem }
import ./forms/editing
import ./report { report }
import ./rules/file_format
import ./rules/register { Register }
import ./sample { sample }
import ./store
import ./viewing

const blank = Register("Untitled game")

// A register can outgrow the browser's storage, and still has to open. This is about the longest
// text that a browser can hold at all.
const largest_file = 500_000_000

pub view FileMenu() {
  var is_opening = false

  <Menu class="ghost">
    view label() { "File" <Icon name={icons.chevron_down}/> }
    <MenuItem on.click={start_blank()}><Icon name={icons.file_plus}/>"New register"</MenuItem>
    <MenuItem on.click={@is_opening = true}>
      <Icon name={icons.folder_open}/>"Open a register…"
    </MenuItem>
    <MenuItem on.click={download()}><Icon name={icons.download}/>"Download the register"</MenuItem>
    <MenuItem on.click={download_report()}>
      <Icon name={icons.file_text}/>"Download a report"
    </MenuItem>
    <MenuItem on.click={load_sample()}><Icon name={icons.gamepad_2}/>"Load the sample"</MenuItem>
  </Menu>
  if @is_opening { <OpenDialog on.close={@is_opening = false}/> }
}

view OpenDialog(on.close) {
  var problem: Text? = none

  action open_first(files: List<File>) {
    skip if running

    file = files.first() else return
    @problem = none
    if await read_register(file) is some(register) {
      if await replace_with(register, "Opened “{register.game}”.") { await on.close() }
    } else {
      @problem =
        "“{Files.name(file)}” isn't a register that this page can read. Nothing has changed."
    }
  }

  <dialog.Dialog aria-label="Open a register" on.close={on.close()}>
    <h2>"Open a register"</h2>
    <uploads.DropZone class="empty" on.files={open_first(value)}>
      <p>"Drop a file here that was downloaded from this page."</p>
      <uploads.FileButton accept=".json" multiple={false} on.files={open_first(value)}>
        "Choose a file"
      </uploads.FileButton>
    </uploads.DropZone>
    if @problem is some(message) { <p class="alert danger" role="alert">{message}</p> }
    <footer><button on.click={on.close()}>"Cancel"</button></footer>
  </dialog.Dialog>
}

fn read_register(file: File) -> Register? {
  if Files.size(file) > largest_file { return none }
  file_format.from_text(try await Files.read_text(file))
}

fn download() {
  Files.download(File([file_format.to_text(store.register)], "{store.register.game}.json"))
}

fn download_report() {
  Files.download(File([report(store.register)], "{store.register.game} access report.md"))
}

pub action start_blank() {
  skip if running

  if await replace_with(blank, "Started a new register.") { editing.open(:game) }
}

action load_sample() {
  skip if running

  _ = await replace_with(sample, "Loaded the sample.")
}

// The browser keeps one register, and Undo doesn't outlast a reload. So this asks first if there's
// work to lose, and returns whether it went ahead.
fn replace_with(register: Register, message: Str) -> Bool {
  proved require register.is_sound()

  if store.register != sample and store.register != blank {
    is_agreed = await dialog.confirm(
      "Replace “{store.register.game}”?",
      detail: "This browser keeps one register at a time. Download this one first if you want to keep it.",
      accept: "Replace",
      is_destructive: true,
    )
    if not is_agreed { return false }
  }

  store.replace_register(register, message)
  viewing.reset()
  true
}
