import browser
import icons { Icon }
import ../viewing
import ../wording { wont_fix_suffix }

// Every screen that shows a preview says so, and names the fixes that haven't really been made.
pub view PreviewBanner() {
  if viewing.previewed.is_empty() { return }
  <section class="preview" aria-label="Preview" on.mount={report_height(element)}>
    <strong><Icon name={icons.flask_conical}/>"Previewing as if fixed"</strong>
    <div class="chips">
      for barrier in viewing.previewed {
        <button
          class="small"
          aria-label="Stop previewing {barrier.name}{wont_fix_suffix(barrier)}"
          on.click={viewing.set_previewed(barrier.id, false)}
        >
          "{barrier.name}{wont_fix_suffix(barrier)}"
          <Icon name={icons.x}/>
        </button>
      }
    </div>
    <small>"This assumes that the retests pass."</small>
    <button class="small primary end" on.click={viewing.end_preview()}>"End preview"</button>
  </section>
}

// Its height depends on how the fixes wrap, and preview_banner.css has to keep other things clear
// of it.
fn report_height(banner: HTMLElement) {
  root = document.document_element
  ResizeObserver(_ => root.style.set_property("--preview-height", "{banner.offset_height}px"))
    .observe(banner)
}
