// The fixes that a setup can't finish without.
import ./course { Course }
import ./register { Id, Register, Setup }

// The barriers that a plan may use.
pub fn usable(register: Register) -> List<Id> {
  register.barriers.filter(it => not it.is_fixed and not it.is_wont_fix).map(it => it.id)
}

// The barriers that every plan for this setup includes. There are none if it has no plan.
pub fn essentials(register: Register, setup: Setup, course: Course) -> List<Id> {
  all = usable(register)
  if course.finishes_with([]) or not course.finishes_with(all) { return [] }

  // A fix never shuts a way, so a barrier is essential just if all the others aren't enough.
  var is_fixed = course.flags(all), found = List<Id>()
  for at, barrier in register.barriers {
    if not is_fixed[at] or not barrier.affects(setup) { continue }
    is_fixed[at] = false
    if not course.is_finished(course.play(is_fixed)) { found.push(barrier.id) }
    is_fixed[at] = true
  }

  found
}

// Each essential barrier, with the names of the setups that it's essential for.
pub fn essential_for(register: Register) -> Map<Id, List<Text>> {
  var names = Map<Id, List<Text>>()
  for setup in register.setups {
    for barrier in essentials(register, setup, Course(register, setup)) {
      names.get_or_insert(barrier, []).push(setup.name)
    }
  }

  names
}
