// The first screen: the setups, and a map of how far the chosen one gets.
import icons { Icon }
import ../forms/editing
import ../map/game_map { GameMap, Legend }
import ../parts/preview_banner { PreviewBanner }
import ../viewing
import ./findings_panel { FindingsPanel }
import ./section_panel { SectionPanel }
import ./setup_list { SetupList }

pub view TraceScreen() {
  <PreviewBanner/>
  <div class="trace">
    <SetupList/>
    if viewing.current is some(traced) {
      <section class="panel map-panel" aria-label="Map">
        <header>
          <h1>{viewing.shown.game}</h1>
          <button on.click={editing.open(:section(editing.new_id(), none))}>
            <Icon name={icons.plus}/>"Add section"
          </button>
        </header>
        <Legend/>
        <GameMap register={viewing.shown} traced={traced}/>
      </section>
      if viewing.section is some(section) {
        <SectionPanel key={section.id} register={viewing.shown} traced={traced} section={section}/>
      } else {
        <FindingsPanel register={viewing.shown} traced={traced}/>
      }
    }
  </div>
}
