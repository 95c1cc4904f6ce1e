// What each change does to a register, one fact at a time. These definitions never run. They're
// what the code in changes.stet and retests.stet is proved to follow, so they have to stay apart
// from it.
import ./changes { Change }
import ./meaning { can_be_played }
import ./register { Barrier, Demand, Id, Link, Register, Section, Setup, Workaround }

// Everything that a register can say, apart from the order of its lists.
pub type Fact =
  | game(Text)
  | start(Id)
  | section(Section)
  | link(Link)
  | barrier(Barrier)
  | setting(id: Id, name: Text)
  | place(setting: Id, section: Id)
  | workaround(Workaround)
  | setup(id: Id, name: Text)
  | limit(setup: Id, demand: Demand)
  | test(setup: Id, section: Id)

pub spec fn says(register: Register, fact: Fact) -> Bool {
  match fact {
    :game(name) => register.game == name
    :start(id) => register.start == id
    :section(section) => register.sections.has(section)
    :link(link) => register.links.has(link)
    :barrier(barrier) => register.barriers.has(barrier)
    :setting(id, name) => any it in register.settings { it.id == id and it.name == name }
    :place(id, section) => any it in register.settings { it.id == id and it.places.has(section) }
    :workaround(workaround) => register.workarounds.has(workaround)
    :setup(id, name) => any it in register.setups { it.id == id and it.name == name }
    :limit(id, demand) => any it in register.setups { it.id == id and it.limits.has(demand) }
    :test(id, section) => any it in register.setups { it.id == id and it.tested.has(section) }
  }
}

// Whether the person who makes this change means the fact to hold afterward.
pub spec fn is_meant(before: Register, change: Change, fact: Fact) -> Bool {
  match (change, fact) {
    (:rename_game(name), :game(it)) => it == name

    (:put_section(section, _, _, _), :section(it)) if it.id == section.id => it == section
    (:put_section(section, _, _, is_start), :start(it)) if is_start or it == section.id =>
      is_start and it == section.id
    (:put_section(section, entries, _, _), :link(it))
      if it.to == section.id and entries.has(it.from) => true
    (:put_section(section, _, exits, _), :link(it)) if it.from == section.id and exits.has(it.to) =>
      true
    (:put_section(section, _, _, _), :link(it)) if it.from == section.id or it.to == section.id =>
      false

    (:put_barrier(barrier, _), :barrier(it)) if it.id == barrier.id => it == barrier
    (:put_barrier(barrier, settings), :workaround(it)) if it.barrier == barrier.id =>
      settings.has(it.setting)

    (:put_setting(setting, _), :setting(it, name)) if it == setting.id => name == setting.name
    (:put_setting(setting, _), :place(it, section)) if it == setting.id =>
      setting.places.has(section)
    (:put_setting(setting, barriers), :workaround(it)) if it.setting == setting.id =>
      barriers.has(it.barrier)

    (:put_setup(id, name, _), :setup(it, its_name)) if it == id => its_name == name
    (:put_setup(id, _, limits), :limit(it, demand)) if it == id => limits.has(demand)
    (:put_setup(id, _, limits), :test(it, _)) if it == id => says(before, fact)
      and every demand in limits { says(before, :limit(id, demand)) }

    (:copy_setup(_, id, _, _), _) if lists_setup(before, id) => says(before, fact)
    (:copy_setup(_, id, name, _), :setup(it, its_name)) if it == id => its_name == name
    (:copy_setup(_, id, _, limits), :limit(it, demand)) if it == id => limits.has(demand)
    (:copy_setup(original, id, _, limits), :test(it, section)) if it == id => says(
      before,
      :test(original, section),
    ) and every demand in limits { says(before, :limit(original, demand)) }

    (:remove_section(id), :section(it)) if it.id == id => false
    (:remove_barrier(id), :barrier(it)) if it.id == id => false
    (:remove_setting(id), :setting(it, _) | :place(it, _)) if it == id => false
    (:remove_setup(id), :setup(it, _) | :limit(it, _) | :test(it, _)) if it == id => false

    (:set_fixed(id, is_fixed), :barrier(it)) if it.id == id => any earlier in before.barriers {
      it
        == if is_fixed {
          Barrier { ..earlier, is_fixed: true, is_wont_fix: false }
        } else {
          Barrier { ..earlier, is_fixed: false }
        }
    }
    (:set_wont_fix(id, is_wont_fix), :barrier(it))
      if it.id == id => any earlier in before.barriers {
        it == Barrier { ..earlier, is_wont_fix: is_wont_fix and not earlier.is_fixed }
      }
    (:set_tested(setup, section, is_tested), :test(it, its_section))
      if it == setup and its_section == section => is_tested
        and any earlier in before.setups { earlier.id == setup }

    // A change leaves alone whatever it doesn't name.
    else => says(before, fact)
  }
}

// Whether the register has everything that the fact refers to.
pub spec fn is_grounded(register: Register, fact: Fact) -> Bool {
  match fact {
    :start(id) | :place(_, id) | :test(_, id) => lists_section(register, id)
    :link(link) => link.from != link.to
      and lists_section(register, link.from)
      and lists_section(register, link.to)
    :barrier(barrier) => match barrier.spot {
      :inside(id) => lists_section(register, id)
      :along(link) => register.links.has(link)
    }
    :workaround(workaround) => (any it in register.settings { it.id == workaround.setting })
      and (any it in register.barriers { it.id == workaround.barrier })
    else => true
  }
}

spec fn lists_section(register: Register, id: Id) -> Bool {
  any it in register.sections { it.id == id }
}

pub spec fn lists_setup(register: Register, id: Id) -> Bool {
  any it in register.setups { it.id == id }
}

// One of the barrier's settings is in a section that's Passable, Unconfirmed or Untested.
pub spec fn has_setting_in_reach(register: Register, setup: Setup, barrier: Id) -> Bool {
  any workaround in register.workarounds {
    workaround.barrier == barrier and any setting in register.settings {
      setting.id == workaround.setting
        and any place in setting.places { can_be_played(register, setup, :untested_too, place) }
    }
  }
}

pub spec fn is_stopped_by(register: Register, setup: Setup, barrier: Id) -> Bool {
  (any it in register.barriers {
    it.id == barrier and not it.is_fixed and setup.limits.has(it.demand)
  }) and not has_setting_in_reach(register, setup, barrier)
}

// A barrier of this section stopped the setup, which was then `earlier`. Now it's fixed, or has a
// setting in reach, or demands a limit that has come off.
pub spec fn is_freed(
  before: Register,
  earlier: Setup,
  after: Register,
  setup: Setup,
  section: Id,
) -> Bool {
  any barrier in after.barriers {
    barrier.spot.section() == section
      and is_stopped_by(before, earlier, barrier.id)
      and (barrier.is_fixed
        or has_setting_in_reach(after, setup, barrier.id)
        or (earlier.limits.has(barrier.demand) and not setup.limits.has(barrier.demand)))
  }
}

// The tests of the setup `id` were played as `earlier`. That's the same setup, or for a new one,
// the `original` that an edit has copied.
pub spec fn has_tests_of(before: Register, original: Id?, id: Id, earlier: Setup) -> Bool {
  earlier.id == id or (original == earlier.id and not lists_setup(before, id))
}

// The fact is a test that the edit from `before` to `after` calls for again.
pub spec fn is_due_again(before: Register, after: Register, original: Id?, fact: Fact) -> Bool {
  fact is :test(id, section) and any earlier in before.setups {
    has_tests_of(before, original, id, earlier) and any setup in after.setups {
      setup.id == id and is_freed(before, earlier, after, setup, section)
    }
  }
}

// What `apply` claims, for the proofs that build on it.
pub spec fn is_applied(before: Register, change: Change, after: Register) -> Bool {
  before.is_sound() and after.is_sound() and every fact: Fact {
    says(after, fact)
      == (is_meant(before, change, fact)
        and is_grounded(after, fact)
        and not is_due_again(before, after, change.original(), fact))
  }
}
