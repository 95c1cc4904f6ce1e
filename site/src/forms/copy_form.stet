// The form that duplicates a play setup.
import unicode
import ../rules/changes { voids_tests }
import ../rules/register { Demand, Id, Register, Setup }
import ../store
import ../viewing
import ./form_dialog { FormDialog, name_problem }
import ./setup_form { SetupFields }

// `id` is for the copy.
pub view CopyForm(register: Register, id: Id, original: Id) {
  live names = register.setups.map(setup => setup.name)

  // The original under a free name, which is what the fields start out as and then follow.
  live offered =
    register.setup(original).map(it => Setup { ..it, name: copy_name(it.name, @names) })

  var name = @offered?.name else ""
  var limits: List<Demand> = @offered?.limits else []

  <FormDialog
    title="New play setup"
    change={:copy_setup(original, id, unicode.trim(@name), @limits)}
    problem={name_problem(@name, "setup", others: @names)}
    warning={why_untested(register.setup(original), @limits)}
    on.save={
      store.change_and_describe(value, after => added_sentence(after, id))
      viewing.choose_setup(id)
    }
  >
    <SetupFields name={edit @name} limits={edit @limits} followed={@offered}/>
  </FormDialog>
}

fn why_untested(original: Setup?, limits: [Demand]) -> Text? {
  setup = original
    else return "The original has been deleted, so the copy starts with no tested sections."
  if setup.tested.is_empty() or not voids_tests(setup, limits) { return none }
  "Nobody has played with the new limit, so the copy starts with no tested sections."
}

fn added_sentence(register: Register, id: Id) -> Text {
  added = register.setup(id) else return ""
  "Added “{added.name}”. It starts with {added.tested.size.with_noun("tested section", "tested sections")}."
}

// The first of "… copy", "… copy 2" and so on that the form would accept.
fn copy_name(name: Str, taken: [Text]) -> Text {
  first = "{unicode.trim(name)} copy"
  var wanted = copy first, number = 1
  while name_problem(wanted, "setup", others: taken) is not none {
    number += 1
    wanted = "{first} {number}"
  }

  wanted
}
