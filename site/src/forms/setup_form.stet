import unicode
import ../rules/changes { voids_tests }
import ../rules/register { Demand, Id, Register, Setup }
import ../viewing
import ./demand_choice { DemandChoice }
import ./follow { Follow, FollowPicks }
import ./form_dialog { FormDialog, NameField, Removal, name_problem }

// A new setup is a copy of `original`, if that's given.
pub view SetupForm(register: Register, id: Id, original: Id? = none) {
  var name = first_fields(register, id, original)?.name else ""
  var limits: List<Demand> = first_fields(register, id, original)?.limits else []

  live saved: Setup? = register.setup(id)
  live source: Setup? = first_fields(register, id, original)
  live other_names = register.setups.filter(setup => setup.id != id).map(setup => setup.name)

  fn toggle(demand: Demand) {
    if @limits.has(demand) {
      @limits.retain(other => other != demand)
    } else {
      @limits.push(demand)
    }
  }

  if @source is some(setup) {
    <Follow field={edit @name} saved={setup.name}/>
    <FollowPicks picks={edit @limits} saved={setup.limits}/>
  }
  <FormDialog
    title={if @saved is none { "New play setup" } else { "Edit play setup" }}
    change={
      if original is some(from) {
        :copy_setup(from, id, unicode.trim(@name), @limits)
      } else {
        :put_setup(id, unicode.trim(@name), @limits)
      }
    }
    problem={name_problem(@name, "setup", others: @other_names)}
    warning={lost_tests(@source, @limits, original is not none)}
    removal={@saved.map(it => Removal {
      change: :remove_setup(id),
      message: "Deleted “{it.name}”.",
    })}
    on.saved={viewing.choose_setup(id)}
  >
    <NameField name={edit @name} placeholder="Single switch, without sound…"/>
    <DemandChoice
      legend="It has to do without"
      chosen={@limits}
      is_single={false}
      on.pick={toggle(value)}
    >
      "Any barrier that demands one of these is in this setup's way."
    </DemandChoice>
  </FormDialog>
}

fn lost_tests(source: Setup?, limits: [Demand], is_copy: Bool) -> Text? {
  setup = source else {
    if not is_copy { return none }
    return "The original has been deleted, so the copy starts with no tested sections."
  }

  if setup.tested.is_empty() or not voids_tests(setup, limits) { return none }
  if is_copy {
    "Nobody has played with the new limit, so the copy starts with no tested sections."
  } else {
    "Nobody has played with the new limit, so saving marks {setup.tested.size.with_noun("section", "sections")} as untested again."
  }
}

// What the fields start out as, and then follow.
fn first_fields(register: Register, id: Id, original: Id?) -> Setup? {
  from = original else return register.setup(id)
  setup = try register.setup(from)
  Setup { ..setup, name: copy_name(setup.name, register.setups.map(it => it.name)) }
}

// The first of "… copy", "… copy 2" and so on that the form would accept.
fn copy_name(name: Str, taken: [Text]) -> Text {
  first = "{unicode.trim(name)} copy"
  var wanted = copy first, number = 1
  while name_problem(wanted, "setup", others: taken) is not none {
    number += 1
    wanted = "{first} {number}"
  }

  wanted
}
