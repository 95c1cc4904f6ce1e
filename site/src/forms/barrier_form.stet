import unicode
import ../rules/register { Barrier, Demand, Id, Link, Register, Spot }
import ../store
import ../wording { listed, section_name }
import ./demand_choice { DemandChoice }
import ./follow { Follow, FollowPicks }
import ./form_dialog { Choice, FormDialog, NameField, Picker, Removal, name_problem }

// A new barrier starts out in the section `at`.
pub view BarrierForm(register: Register, id: Id, at: Id?) {
  var name = register.barrier(id)?.name else ""
  var spot: Spot? = register.barrier(id)?.spot else at.map(section => Spot.inside(section))
  var demand: Demand? = register.barrier(id)?.demand
  var settings = register.settings_for(id).map(setting => setting.id)
  var notes = register.barrier(id)?.notes else ""
  var is_wont_fix = register.barrier(id)?.is_wont_fix else false

  live saved: Barrier? = register.barrier(id)
  live is_fixed = @saved?.is_fixed else false
  live section: Id? = @spot?.section()
  live exit: Id? = if @spot is some(:along(link)) { link.to } else { none }

  // A part that hasn't been chosen gets a stand-in here, and `problem` keeps that from being saved.
  live barrier = Barrier {
    id,
    name: unicode.trim(@name),
    spot: @spot else :inside(0),
    demand: @demand else :hearing,
    notes: unicode.trim(@notes),
    is_fixed: @is_fixed,
    is_wont_fix: @is_wont_fix and not @is_fixed,
  }

  if @saved is some(it) {
    <Follow field={edit @name} saved={it.name}/>
    <Follow field={edit @spot} saved={some(it.spot)}/>
    <Follow field={edit @demand} saved={some(it.demand)}/>
    <FollowPicks
      picks={edit @settings}
      saved={register.settings_for(id).map(setting => setting.id)}
    />
    <Follow field={edit @notes} saved={it.notes}/>
    <Follow field={edit @is_wont_fix} saved={it.is_wont_fix}/>
  }
  <FormDialog
    title={if @saved is none { "New barrier" } else { "Edit barrier" }}
    change={:put_barrier(@barrier, @settings)}
    problem={problem_with(register, @name, @spot, @demand)}
    removal={@saved.map(it => Removal {
      change: :remove_barrier(id),
      message: "Deleted “{it.name}”.",
    })}
    on.save={store.change(value)}
  >
    <NameField name={edit @name} label="What happens" placeholder="The door code is only spoken"/>
    <div class="columns">
      <label>
        "Section"
        <select value={@section} on.change={@spot = value.map(section => Spot.inside(section))}>
          <option value="">"Choose…"</option>
          for choice in register.sections { <option value={choice.id}>{choice.name}</option> }
        </select>
      </label>
      <label>
        "It blocks"
        <select value={@exit} on.change={@spot = @section.map(from => spot_for(from, value))}>
          <option value="">"The whole section"</option>
          if @section is some(from) {
            for to in register.exits(from) {
              <option value={to}>"Only the way to {section_name(register, to)}"</option>
            }
          }
        </select>
      </label>
    </div>
    <DemandChoice
      legend="It demands"
      chosen={Demand.all.filter(it => it == @demand)}
      is_single={true}
      on.pick={@demand = value}
    >
      if @demand is some(demand) {
        "Such as {demand.example}. {who_is_affected(register, demand)}"
      } else {
        "This decides which setups it affects."
      }
    </DemandChoice>
    if not register.settings.is_empty() {
      <Picker
        id="settings"
        label="Settings that get around it"
        hint="A setting counts only for those who can reach where it's switched on."
        choices={register.settings.map(setting => Choice { id: setting.id, label: setting.name })}
        ids={edit @settings}
      />
    }
    <label>"Notes" <textarea value={edit @notes} rows="2"></textarea></label>
    if not @is_fixed {
      <div>
        <label>
          <input
            id="wont-fix"
            type="checkbox"
            aria-describedby="wont-fix-hint"
            checked={edit @is_wont_fix}
          />
          "Won't fix"
        </label>
        <small id="wont-fix-hint" class="muted">"It stays open, but no plan uses it."</small>
      </div>
    }
  </FormDialog>
}

fn spot_for(section: Id, exit: Id?) -> Spot {
  if exit is some(to) { :along(Link { from: section, to }) } else { :inside(section) }
}

fn problem_with(register: Register, name: Str, spot: Spot?, demand: Demand?) -> Text? {
  if name_problem(name, "barrier") is not none { return "Say what happens." }
  if not (spot is some(place) and register.has_spot(place)) {
    return "Choose where the barrier is."
  }

  if demand is none { return "Choose what it demands of the player." }
  none
}

fn who_is_affected(register: Register, demand: Demand) -> Text {
  names = register.setups.filter(setup => setup.limits.has(demand)).map(setup => setup.name)
  if names.is_empty() {
    "None of your setups has this limit yet."
  } else {
    "It affects {listed(names)}."
  }
}
