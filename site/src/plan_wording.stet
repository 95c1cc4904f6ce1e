// The sentences that explain a plan. The Plans screen and the report share them.
import ./rules/plans { Outcome, Outlook, Plan, PlannedFix, Plans }
import ./rules/register { Id, Register }
import ./wording { listed, section_names }

pub const together_heading = "All together"

// The names of these setups, in the register's order.
fn setup_names(register: Register, ids: [Id]) -> List<Text> {
  register.setups.filter(setup => ids.has(setup.id)).map(setup => setup.name)
}

pub fn plan_size(plan: Plan) -> Text { plan.fixes.size.with_noun("fix", "fixes") }

pub fn outlook_label(outlook: Outlook) -> Text {
  match outlook {
    :needs_no_fixes => "Needs no fixes"
    :unmapped => "No route mapped"
    :planned(plan) => plan_size(plan)
    :no_plan(_) => "No plan"
  }
}

pub fn outlook_sentence(outlook: Outlook) -> Text {
  match outlook {
    :needs_no_fixes => "The known barriers leave a route to an ending open."
    :unmapped => "No connections lead from a start to an ending, so there's nothing to plan."
    :planned(plan) => length_sentence(plan)
    :no_plan(marks) => {
      these = if marks.size == 1 {
        "the mark came off this one"
      } else {
        "the marks came off these"
      }

      "Barriers that are marked “Won't fix” close every route. It would have a plan if {these}:"
    }
  }
}

fn length_sentence(plan: Plan) -> Text {
  if plan.is_shortest {
    "No plan is shorter."
  } else {
    "A shorter plan may exist, since a full search would be too slow. This one has nothing to spare."
  }
}

// Says whom the plan for all together is for, and whom it leaves out.
pub fn together_sentence(register: Register, plans: Plans, plan: Plan) -> Text {
  names = setup_names(register, plan.outcomes.map(it => it.setup))
  var text = "For {listed(names)}. {length_sentence(plan)}", left_out = List<Text>()
  for at, setup in register.setups {
    if plans.outlooks[at] is :no_plan(_) { left_out.push(setup.name) }
  }

  if not left_out.is_empty() {
    text.add(
      " It leaves out {listed(left_out)}, which {if left_out.size == 1 { "has" } else { "have" }} no plan."
    )
  }

  text
}

pub fn needed_sentence(register: Register, fix: PlannedFix) -> Text {
  "Needed by {listed(setup_names(register, fix.needed_by))}"
}

pub fn essential_sentence(setups: [Text]) -> Text { "Essential for {listed(setups)}" }

// Goes before the verdict, and names the retests that it waits on.
pub fn verdict_prefix(register: Register, outcome: Outcome) -> Text {
  if outcome.retests.is_empty() { return "No retests. Once the fixes are made:" }
  those = if outcome.retests.size == 1 { "that passes" } else { "those pass" }
  "Retest {listed(section_names(register, outcome.retests))}. Once {those}:"
}

// Goes after the verdict, so that "Not confirmed" doesn't read as if the plan had failed.
pub fn verdict_suffix(outcome: Outcome) -> Str {
  if outcome.verdict is :unconfirmed { ", because other sections are still untested" } else { "" }
}
