import icons { Icon }
import ../parts/token { demand_icon }
import ../rules/register { Demand }

// A grid of every demand, as radio buttons or as checkboxes. `children` is the hint under it.
pub view DemandChoice(
  legend: Str,
  chosen: List<Demand>,
  is_single: Bool,
  on.pick: Demand,
  children: view(),
) {
  <fieldset>
    <legend>{legend}</legend>
    <div class="demands">
      for demand in Demand.all {
        <label>
          if is_single {
            <input
              id="demand-{demand.name}"
              type="radio"
              name="demand"
              checked={chosen.has(demand)}
              on.change={on.pick(demand)}
            />
          } else {
            <input
              id="demand-{demand.name}"
              type="checkbox"
              checked={chosen.has(demand)}
              on.change={on.pick(demand)}
            />
          }
          <Icon name={demand_icon(demand)}/>
          {demand.label}
        </label>
      }
    </div>
    <small class="muted hint" role="status">children()</small>
  </fieldset>
}
