// The fixes that a setup can't finish without.
import ./course { Course }
import ./planning { all_usable_decide, is_essential, is_usable }
import ./register { Id, Register, Setup }

// The barriers that a plan may use.
pub fn usable(register: Register) -> List<Id> {
  claim every id: Id { result.has(id) == is_usable(register, id) }
  claim result.size + register.barriers.count(it => it.is_wont_fix) <= register.barriers.size

  register.barriers.filter(it => not it.is_fixed and not it.is_wont_fix).map(it => it.id)
}

// The barriers that every plan for this setup includes. There are none if it has no plan.
pub fn essentials(register: Register, setup: Setup, course: Course) -> List<Id> {
  claim if course.is_of(register, setup) {
    every id: Id { result.has(id) == is_essential(register, setup, id) }
  }

  all = usable(register)
  proof all_usable_decide(register, setup, all)
  if course.finishes_with([]) or not course.finishes_with(all) { return [] }
  course.needed_of(all)
}

// Each essential barrier, with the names of the setups that it's essential for.
pub fn essential_for(register: Register) -> Map<Id, List<Text>> {
  var names = Map<Id, List<Text>>()
  for setup in register.setups {
    for barrier in essentials(register, setup, Course(register, setup)) {
      names.get_or_insert(barrier, []).push(setup.name)
    }
  }

  names
}
