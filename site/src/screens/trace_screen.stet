// The first screen: the setups, a map of how far the chosen one gets, and the reasons.
import icons { Icon }
import ../forms/editing
import ../map/game_map { GameMap, Legend }
import ../parts/preview_banner { PreviewBanner }
import ../sample { sample }
import ../viewing
import ./findings_panel { FindingsPanel }
import ./getting_started { FirstSteps, SampleNote }
import ./section_panel { SectionPanel }
import ./setup_list { SetupList }

// Where trace_screen.css stacks the columns.
const narrow_window = "(width < 800px)"

pub view TraceScreen() {
  var is_stacked = Window.matches_media(narrow_window)

  task follow_window {
    loop {
      await Window.wait_for(["resize"])
      @is_stacked = Window.matches_media(narrow_window)
    }
  }

  register = viewing.shown

  if viewing.current is some(traced) and not register.sections.is_empty() {
    <PreviewBanner/>
    <div class="trace">
      <div class="choices">
        <SetupList/>
        if register.game == sample.game { <SampleNote/> }
      </div>
      // A long map would bury the findings. They move here, and not by a style, so that Tab and a
      // screen reader come to them first as well.
      if @is_stacked and viewing.section is none {
        <FindingsPanel register={register} traced={traced}/>
      }
      <section class="panel map-panel" aria-label="Map">
        <header>
          <h1>{register.game}</h1>
          <button on.click={editing.open(:section(editing.new_id(), none))}>
            <Icon name={icons.plus}/>"Add section"
          </button>
        </header>
        <Legend/>
        <GameMap register={register} traced={traced}/>
      </section>
      if viewing.section is some(section) {
        <SectionPanel key={section.id} register={register} traced={traced} section={section}/>
      } else if not @is_stacked {
        <FindingsPanel register={register} traced={traced}/>
      }
    </div>
  } else {
    <FirstSteps register={register}/>
  }
}
