import unicode
import ../rules/changes { voids_tests }
import ../rules/register { Demand, Id, Register, Setup }
import ../store
import ../viewing
import ./demand_choice { DemandChoice }
import ./follow { Follow, FollowPicks }
import ./form_dialog { FormDialog, NameField, Removal, name_problem }

pub view SetupForm(register: Register, id: Id) {
  var name = register.setup(id)?.name else ""
  var limits: List<Demand> = register.setup(id)?.limits else []

  live saved: Setup? = register.setup(id)
  live other_names = register.setups.filter(setup => setup.id != id).map(setup => setup.name)

  <FormDialog
    title={if @saved is none { "New play setup" } else { "Edit play setup" }}
    change={:put_setup(id, unicode.trim(@name), @limits)}
    problem={name_problem(@name, "setup", others: @other_names)}
    warning={lost_tests(@saved, @limits)}
    removal={@saved.map(it => Removal {
      change: :remove_setup(id),
      message: "Deleted “{it.name}”.",
    })}
    on.save={
      store.change(value)
      viewing.choose_setup(id)
    }
  >
    <SetupFields name={edit @name} limits={edit @limits} followed={@saved}/>
  </FormDialog>
}

// These follow the changes that are made to `followed` elsewhere, for as long as it's there.
pub view SetupFields(edit name: Text, edit limits: List<Demand>, followed: Setup?) {
  fn toggle(demand: Demand) {
    if @limits.has(demand) {
      @limits.retain(other => other != demand)
    } else {
      @limits.push(demand)
    }
  }

  if followed is some(setup) {
    <Follow field={edit @name} saved={setup.name}/>
    <FollowPicks picks={edit @limits} saved={setup.limits}/>
  }
  <NameField name={edit @name} placeholder="Single switch, without sound…"/>
  <DemandChoice
    legend="It has to do without"
    chosen={@limits}
    is_single={false}
    on.pick={toggle(value)}
  >
    "Any barrier that demands one of these is in this setup's way."
  </DemandChoice>
}

fn lost_tests(saved: Setup?, limits: [Demand]) -> Text? {
  setup = try saved
  if setup.tested.is_empty() or not voids_tests(setup, limits) { return none }
  "Nobody has played with the new limit, so saving marks {setup.tested.size.with_noun("section", "sections")} as untested again."
}
