part of course

spec fn is_set(flags: [Bool], at: Int) -> Bool { 0 <= at < flags.size and flags[at] }

spec fn is_clear(hurdles: [Hurdle], is_fixed: [Bool], zone: [Bool]) -> Bool {
  every it in hurdles {
    is_set(is_fixed, it.barrier) or any place in it.places { is_set(zone, place) }
  }
}

// The zone has the start, and no step that's clear leads out of it.
spec fn is_closed(course: Course, is_fixed: [Bool], zone: [Bool]) -> Bool {
  (if course.start is some(start) { is_set(zone, start) }) and every step in course.steps {
    if is_set(zone, step.from) and is_clear(step.hurdles, is_fixed, zone) { is_set(zone, step.to) }
  }
}

spec fn is_within(inner: [Bool], outer: [Bool]) -> Bool {
  every at in 0..inner.size {
    if inner[at] { is_set(outer, at) }
  }
}

// Nothing has been reached that the player could be kept from.
spec fn is_earned(course: Course, is_fixed: [Bool], reached: [Bool]) -> Bool {
  every zone: List<Bool> {
    if is_closed(course, is_fixed, zone) { is_within(reached, zone) }
  }
}

spec fn has_ways_out(steps: [Step], ways_out: [List<Size>]) -> Bool {
  (every at, step in steps { step.from < ways_out.size and ways_out[step.from].has(at) })
    and every point, ways in ways_out {
      every at in ways { at < steps.size and steps[at].from == point }
    }
}

spec fn leave_from(course: Course, reached: [Bool], steps: [Size]) -> Bool {
  every at in steps {
    at < course.steps.size and is_set(reached, course.steps[at].from)
  }
}

spec fn is_fair(course: Course, is_fixed: [Bool], run: Run) -> Bool {
  has_ways_out(course.steps, course.ways_out)
    and (if course.start is some(start) { is_set(run.reached, start) })
    and is_earned(course, is_fixed, run.reached)
    and leave_from(course, run.reached, run.waiting)
    and every at, step in course.steps {
      if is_set(run.reached, step.from) { is_set(run.reached, step.to) or run.waiting.has(at) }
    }
}

spec fn is_way_in(register: Register, point: Int, section: Id) -> Bool {
  0 <= point < register.sections.size and register.sections[point].id == section
}

spec fn is_way_through(register: Register, point: Int, section: Id) -> Bool {
  is_way_in(register, point - register.sections.size, section)
}

spec fn helps_with(register: Register, section: Id, barrier: Id) -> Bool {
  any workaround in register.workarounds {
    workaround.barrier == barrier and any setting in register.settings {
      setting.id == workaround.setting and setting.places.has(section)
    }
  }
}

spec fn are_places_for(register: Register, barrier: Id, places: [Point]) -> Bool {
  (every place in places {
    any id: Id {
      is_way_through(register, place, id) and helps_with(register, id, barrier)
    }
  })
    and every id: Id {
      if helps_with(register, id, barrier) {
        any place in places { is_way_through(register, place, id) }
      }
    }
}

spec fn are_hurdles_at(register: Register, setup: Setup, spot: Spot, hurdles: [Hurdle]) -> Bool {
  (every it in hurdles {
    it.barrier < register.barriers.size
      and register.barriers[it.barrier].spot == spot
      and register.barriers[it.barrier].affects(setup)
      and are_places_for(register, register.barriers[it.barrier].id, it.places)
  })
    and every at, barrier in register.barriers {
      if barrier.spot == spot and barrier.affects(setup) {
        any it in hurdles { it.barrier == at }
      }
    }
}

spec fn is_inside(register: Register, setup: Setup, section: Id, step: Step) -> Bool {
  is_way_in(register, step.from, section)
    and is_way_through(register, step.to, section)
    and are_hurdles_at(register, setup, :inside(section), step.hurdles)
}

spec fn is_crossing(register: Register, setup: Setup, link: Link, step: Step) -> Bool {
  is_way_through(register, step.from, link.from)
    and is_way_in(register, step.to, link.to)
    and are_hurdles_at(register, setup, :along(link), step.hurdles)
}

spec fn has_steps(register: Register, setup: Setup, steps: [Step]) -> Bool {
  steps.size == register.sections.size + register.links.size
    and (every at, section in register.sections {
      is_inside(register, setup, section.id, steps[at])
    })
    and every at, link in register.links {
      is_crossing(register, setup, link, steps[register.sections.size + at])
    }
}

spec fn has_ends(register: Register, start: Point?, endings: [Point]) -> Bool {
  (start is none) == (register.start is none)
    and (if start is some(point) and register.start is some(id) { is_way_in(register, point, id) })
    and (every point in endings {
      any it in register.sections {
        it.kind is :ending and is_way_through(register, point, it.id)
      }
    })
    and every it in register.sections {
      if it.kind is :ending {
        any point in endings { is_way_through(register, point, it.id) }
      }
    }
}

spec fn has_positions(register: Register, positions: Map<Id, Size>) -> Bool {
  (every at, barrier in register.barriers { positions.get(barrier.id) == at })
    and every id, at in positions {
      at < register.barriers.size and register.barriers[at].id == id
    }
}

spec fn is_laid_out(register: Register, setup: Setup, course: Course) -> Bool {
  register.is_sound()
    and course.ways_out.size == 2 * register.sections.size
    and has_steps(register, setup, course.steps)
    and has_ends(register, course.start, course.endings)
}

spec fn are_flags(register: Register, fixes: [Id], is_fixed: [Bool]) -> Bool {
  every at, barrier in register.barriers { is_set(is_fixed, at) == fixes.has(barrier.id) }
}

spec fn agree(register: Register, zone: [Bool], passed: [Id]) -> Bool {
  every at, section in register.sections {
    is_set(zone, register.sections.size + at) == passed.has(section.id)
  }
}

proof fn hurdles_agree(
  register: Register,
  setup: Setup,
  fixes: [Id],
  is_fixed: [Bool],
  zone: [Bool],
  passed: [Id],
  spot: Spot,
  hurdles: [Hurdle],
) {
  require are_flags(register, fixes, is_fixed) and agree(register, zone, passed)
  require are_hurdles_at(register, setup, spot, hurdles)

  claim is_clear(hurdles, is_fixed, zone) == is_clear_after(register, setup, fixes, passed, spot)
}

proof fn steps_agree(
  register: Register,
  setup: Setup,
  steps: [Step],
  fixes: [Id],
  is_fixed: [Bool],
  zone: [Bool],
  passed: [Id],
) {
  require has_steps(register, setup, steps)
    and are_flags(register, fixes, is_fixed)
    and agree(register, zone, passed)

  claim every at, section in register.sections {
    is_clear(steps[at].hurdles, is_fixed, zone)
      == is_clear_after(register, setup, fixes, passed, :inside(section.id))
  } by {
    hurdles_agree(
      register,
      setup,
      fixes,
      is_fixed,
      zone,
      passed,
      :inside(section.id),
      steps[at].hurdles,
    )
  }

  claim every at, link in register.links {
    is_clear(steps[register.sections.size + at].hurdles, is_fixed, zone)
      == is_clear_after(register, setup, fixes, passed, :along(link))
  } by {
    hurdles_agree(
      register,
      setup,
      fixes,
      is_fixed,
      zone,
      passed,
      :along(link),
      steps[register.sections.size + at].hurdles,
    )
  }
}

spec fn has_no_ending(course: Course, zone: [Bool]) -> Bool {
  every point in course.endings { not is_set(zone, point) }
}

// A closed zone with no ending is a place to be stuck in.
proof fn closed_zone_is_stuck(
  register: Register,
  setup: Setup,
  course: Course,
  fixes: [Id],
  is_fixed: [Bool],
  zone: [Bool],
) {
  require is_laid_out(register, setup, course) and are_flags(register, fixes, is_fixed)
  require is_closed(course, is_fixed, zone) and has_no_ending(course, zone)

  claim not lets_finish(register, setup, fixes)

  size = register.sections.size
  passed =
    range_list(0, size).filter(at => is_set(zone, size + at)).map(at => register.sections[at].id)
  prove agree(register, zone, passed)
  steps_agree(register, setup, course.steps, fixes, is_fixed, zone, passed)
  prove every at, link in register.links {
    if passed.has(link.from) and is_clear_after(register, setup, fixes, passed, :along(link)) {
      is_set(zone, course.steps[size + at].to)
    }
  }

  prove every at, section in register.sections {
    if can_enter_after(register, setup, fixes, passed, section.id) { is_set(zone, at) }
  }

  prove every at, section in register.sections {
    if is_set(zone, at) and is_clear_after(register, setup, fixes, passed, :inside(section.id)) {
      passed.has(section.id)
    }
  }

  prove every id: Id {
    if can_enter_after(register, setup, fixes, passed, id) { register.has_section(id) }
  }

  prove is_stuck(register, setup, fixes, passed)
}

// And the other way round, so a run that's earned gets to no ending.
proof fn stuck_player_has_no_ending(
  register: Register,
  setup: Setup,
  course: Course,
  fixes: [Id],
  is_fixed: [Bool],
  reached: [Bool],
  passed: [Id],
) {
  require is_laid_out(register, setup, course) and are_flags(register, fixes, is_fixed)
  require is_earned(course, is_fixed, reached) and is_stuck(register, setup, fixes, passed)

  claim has_no_ending(course, reached)

  size = register.sections.size
  zone = register.sections.map(it => can_enter_after(register, setup, fixes, passed, it.id))
    + register.sections.map(it => passed.has(it.id))

  steps_agree(register, setup, course.steps, fixes, is_fixed, zone, passed)
  prove every at in 0..size {
    if is_set(zone, course.steps[at].from) and is_clear(course.steps[at].hurdles, is_fixed, zone) {
      is_set(zone, course.steps[at].to)
    }
  }

  prove every at in 0..register.links.size {
    step = course.steps[size + at]
    if is_set(zone, step.from) and is_clear(step.hurdles, is_fixed, zone) { is_set(zone, step.to) }
  }
}

proof fn run_decides(
  register: Register,
  setup: Setup,
  course: Course,
  fixes: [Id],
  is_fixed: [Bool],
  reached: [Bool],
) {
  require is_laid_out(register, setup, course) and are_flags(register, fixes, is_fixed)
  require is_closed(course, is_fixed, reached) and is_earned(course, is_fixed, reached)

  claim lets_finish(register, setup, fixes) == not has_no_ending(course, reached)

  if has_no_ending(course, reached) {
    closed_zone_is_stuck(register, setup, course, fixes, is_fixed, reached)
  }

  prove every passed: List<Id> {
    if is_stuck(register, setup, fixes, passed) { has_no_ending(course, reached) }
  } by {
    stuck_player_has_no_ending(register, setup, course, fixes, is_fixed, reached, passed)
  }
}
