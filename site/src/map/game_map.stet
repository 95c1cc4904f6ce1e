// The map of the game, colored by how far one setup gets. The sections are buttons that lie over a
// drawing of the connections, and everything is sized in shares of the map's width.
import icons { Icon }
import page
import extra/zoomable { Zoom, Zoomable }
import ../parts/token { Token }
import ../parts/tones { StandingLabel, effect_tone, standing_tone }
import ../rules/effects { crossing_of }
import ../rules/register { Barrier, Id, Register, Section, Spot }
import ../rules/traced { Traced }
import ../viewing
import ../wording { wont_fix_suffix }
import ./layout { Node, box_height, box_width, lay_out }
import ./tokens { Chart, most_tokens, with_tokens }

// The map shrinks to fit its frame, and has to zoom back to full size even in one this narrow.
const narrowest_frame = 250.0

// A browser rounds borders up to a pixel, which would fill a tiny section. So a map that's wider
// than this is laid out larger than its frame, and then scaled down.
const widest_unscaled = 800.0

// How much of the frame a focused section may fill, which leaves room for its ring and its tokens.
const most_of_frame = 0.8

pub view GameMap(register: Register, traced: Traced) {
  var zoom = Zoom.new()

  live layout = lay_out(register)
  live chart = with_tokens(register, @layout, traced.setup)

  fn bring_into_view(section: Id) {
    id = "section-{section}"

    // A section that's being pressed has to stay under the pointer.
    if page.exists("#{id}:active") { return }

    // The browser can scroll the page to it, but can't pan the frame.
    if @zoom.scale > 1.0
        and page.rect("#{id}") is some(part)
        and page.rect(".fitted") is some(picture) {
      @zoom = centered_on(part, picture, @zoom.scale)
    }

    Window.scroll_into_view(id)
  }

  <Zoomable
    label="Map of the game"
    class="frame"
    zoom={edit @zoom}
    most={max(8.0, @layout.width / narrowest_frame)}
  >
    <div class="fitted" style.--map-width={@layout.width} style.--map-height={@chart.layout.height}>
      <Drawing
        register={register}
        traced={traced}
        chart={@chart}
        on.focus={bring_into_view(value)}
      />
    </div>
  </Zoomable>
}

// Puts a part of the picture in the middle of the frame, and zooms out if it wouldn't fit there.
fn centered_on(part: page.Rect, picture: page.Rect, scale: F64) -> Zoom {
  fitting = most_of_frame * min(picture.width / part.width, picture.height / part.height)
  Zoom.new(
    scale: min(scale, fitting),
    x: (part.x + part.width / 2.0 - picture.x) / picture.width,
    y: (part.y + part.height / 2.0 - picture.y) / picture.height,
  )
}

view Drawing(register: Register, traced: Traced, chart: Chart, on.focus: Id) {
  layout = chart.layout

  <div class="map" style.--oversize={max(1.0, layout.width / widest_unscaled)}>
    <svg viewBox="0 0 {layout.width} {layout.height}" aria-hidden="true">
      for wire in layout.wires {
        <g
          class="wire"
          data-crossing={crossing_of(register, traced.setup, traced.progress, wire.link)}
        >
          <path class="line" d={wire.line_path()}/>
          <path class="head" d={wire.head_path()}/>
        </g>
      }
    </svg>
    for node in layout.nodes {
      section = register.section(node.section) else continue
      <SectionNode
        register={register}
        traced={traced}
        section={section}
        node={node}
        on.focus={on.focus(section.id)}
      />
    }
    for tokens in chart.tokens {
      <span
        class="placed on-wire"
        style.--x={tokens.area.center.x}
        style.--y={tokens.area.center.y}
        style.--width={tokens.area.width}
        style.--height={tokens.area.height}
      >
        <SpotTokens register={register} traced={traced} spot={:along(tokens.link)}/>
      </span>
    }
  </div>
}

view SectionNode(register: Register, traced: Traced, section: Section, node: Node, on.focus) {
  standing = traced.progress.standing(register, section.id) else return
  is_open = viewing.section?.id == section.id

  <button
    id="section-{section.id}"
    class="plain placed node"
    data-tone={standing_tone(standing)}
    aria-label="{section.name}: {standing.label}"
    aria-pressed={is_open}
    style.--x={node.center.x}
    style.--y={node.center.y}
    style.--row={min(node.row, 12)}
    style.--width={box_width}
    style.--height={box_height}
    on.click={viewing.choose_section(if is_open { none } else { section.id })}
    on.focus={on.focus()}
  >
    <span class="name">
      if register.start == section.id { <Icon name={icons.play}/> }
      match section.kind {
        :menu => <Icon name={icons.settings}/>
        :ending => <Icon name={icons.flag}/>
        :play => {}
      }
      {section.name}
    </span>
    <StandingLabel standing={standing}/>
    <span class="corner">
      <SpotTokens register={register} traced={traced} spot={:inside(section.id)}/>
    </span>
  </button>
}

// The open barriers at one spot that matter to this setup. Those that are in the way come first.
view SpotTokens(register: Register, traced: Traced, spot: Spot) {
  barriers = register.barriers
    .filter(it => it.spot == spot and it.affects(traced.setup))
    .sorted_by(it => traced.effect(register, it) is not :in_the_way)

  for barrier in barriers[..min(barriers.size, most_tokens)] {
    <Token
      demand={barrier.demand}
      tone={effect_tone(traced.effect(register, barrier))}
      data-tip="{barrier.name}{wont_fix_suffix(barrier)}"
    />
  }
  if barriers.size > most_tokens { <span class="more">"+{barriers.size - most_tokens}"</span> }
}

pub view Legend() {
  <ul class="legend" aria-label="Key to the map">
    <li><Token demand={:hearing} tone={:bad}/>"Barrier in the way"</li>
    <li><Token demand={:hearing} tone={:good}/>"Worked around"</li>
    <li><Token demand={:hearing} tone={:maybe}/>"Workaround not confirmed"</li>
  </ul>
}
