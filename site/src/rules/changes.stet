// Every way in which a register can be changed.
import ./facts { Fact, is_due_again, is_grounded, is_meant, says }
import ./lemmas { differs_in_tests, tests_decide_no_retest }
import ./register { Barrier, Demand, Id, Link, Register, Section, Setting, Setup, Workaround }
import ./retests { Retest, retests }

// A `put` adds a record, or replaces the one that has its id. A `copy` only ever adds one.
pub type Change =
  | rename_game(Text)
  | put_section(section: Section, entries: List<Id>, exits: List<Id>, is_start: Bool)
  | put_barrier(barrier: Barrier, settings: List<Id>)
  | put_setting(setting: Setting, barriers: List<Id>)
  | put_setup(id: Id, name: Text, limits: List<Demand>)
  | copy_setup(original: Id, id: Id, name: Text, limits: List<Demand>)
  | remove_section(Id)
  | remove_barrier(Id)
  | remove_setting(Id)
  | remove_setup(Id)
  | set_fixed(barrier: Id, is_fixed: Bool)
  | set_wont_fix(barrier: Id, is_wont_fix: Bool)
  | set_tested(setup: Id, section: Id, is_tested: Bool)

spec fn is_tested(setups: [Setup], setup: Id, section: Id) -> Bool {
  any it in setups { it.id == setup and it.tested.has(section) }
}

// The setup that the change makes a copy of.
pub fn Change.original(self) -> Id? {
  // The claims about retests use this too, and would say nothing of a copy that it missed.
  claim if self is :copy_setup(original, _, _, _) { result == original } else { result is none }

  if self is :copy_setup(original, _, _, _) { original } else { none }
}

// Someone has said that this setup was tested here, or that its original was.
spec fn is_vouched_for(setups: [Setup], change: Change, setup: Id, section: Id) -> Bool {
  is_tested(setups, setup, section)
    or change == :set_tested(setup, section, true)
    or (change is :copy_setup(original, id, _, _)
      and id == setup
      and is_tested(setups, original, section))
}

// The change names the barrier, or takes away the section or the connection that it's on.
spec fn is_about(change: Change, barrier: Barrier) -> Bool {
  match (change, barrier.spot) {
    (:put_barrier(saved, _), _) => saved.id == barrier.id
    (:remove_barrier(id) | :set_fixed(id, _) | :set_wont_fix(id, _), _) => id == barrier.id
    (:remove_section(id), :inside(section)) => id == section
    (:remove_section(id), :along(link)) => id == link.from or id == link.to
    (:put_section(section, entries, exits, _), :along(link)) => (section.id == link.to
        and not entries.has(link.from))
      or (section.id == link.from and not exits.has(link.to))
    else => false
  }
}

// Makes the change, and returns the tests that it took away for a retest.
pub fn apply(edit register: Register, change: Change) -> ignorable List<Retest> {
  claim register.is_whole()
  claim if (old register).lists_each_once() { register.lists_each_once() }

  // A change does what was meant. It drops nothing else but what has lost something it refers to,
  // and the tests that it calls for again.
  claim if (old register).lists_each_once() {
    every fact: Fact {
      says(register, fact)
        == (is_meant(old register, change, fact)
          and is_grounded(register, fact)
          and not is_due_again(old register, register, change.original(), fact))
    }
  }

  // It reports each test that it took for that reason, and no other.
  claim if (old register).lists_each_once() {
    every retest: Retest {
      fact = Fact.test(retest.setup, retest.section)
      result.has(retest)
        == (is_meant(old register, change, fact)
          and is_grounded(register, fact)
          and not says(register, fact))
    }
  }

  // Losing a barrier would make its section look passable, so no edit of anything else does that.
  claim if (old register).is_sound() {
    every barrier in old register.barriers {
      register.barriers.has(barrier) or is_about(change, barrier)
    }
  }

  // A setup that gains a limit has no tests left.
  claim if (old register).lists_each_once() {
    every setup in register.setups {
      every earlier in old register.setups {
        if earlier.id == setup.id
            and any demand in setup.limits { not earlier.limits.has(demand) } {
          setup.tested.is_empty()
        }
      }
    }
  }

  // A section only becomes tested when someone says that it was.
  claim every setup in register.setups {
    every section in setup.tested {
      is_vouched_for(old register.setups, change, setup.id, section)
    }
  }

  before = copy register
  make(edit register, change)
  drop_loose_ends(edit register)
  prove if (old register).is_sound() {
    every barrier in old register.barriers {
      says(register, :barrier(barrier)) or is_about(change, barrier)
    }
  }

  spec made = register
  taken = retests(before, register, original: change.original())
  take_away(edit register, taken)
  proof tests_decide_no_retest(before, change.original(), made, register)
  taken
}

fn take_away(edit register: Register, taken: [Retest]) {
  claim differs_in_tests(old register, register)
  claim if (old register).is_whole() { register.is_whole() }
  claim if (old register).lists_each_once() { register.lists_each_once() }
  claim every fact: Fact {
    says(register, fact)
      == (says(old register, fact)
        and not (fact is :test(setup, section) and taken.has(Retest { setup, section })))
  }

  register.setups = register.setups.map(it => Setup {
    ..it,
    tested: it.tested.filter(section => not taken.has(Retest { setup: it.id, section })),
  })
}

// The change has been made, but may have left loose ends.
spec fn is_made(before: Register, change: Change, after: Register) -> Bool {
  (if before.lists_each_once() {
    after.lists_each_once()
      and every fact: Fact { says(after, fact) == is_meant(before, change, fact) }
  })
    and every setup in after.setups {
      every section in setup.tested { is_vouched_for(before.setups, change, setup.id, section) }
    }
}

fn make(edit register: Register, change: Change) {
  claim is_made(old register, change, register)

  match change {
    :rename_game(name) => register.game = name
    :put_section(section, entries, exits, is_start) => {
      put_section(edit register, section, entries, exits, is_start)
    }
    :put_barrier(barrier, settings) => put_barrier(edit register, barrier, settings)
    :put_setting(setting, barriers) => put_setting(edit register, setting, barriers)
    :put_setup(id, name, limits) => put_setup(edit register, id, name, limits)
    :copy_setup(original, id, name, limits) => copy_setup(edit register, original, id, name, limits)
    :remove_section(id) => register.sections.retain(it => it.id != id)
    :remove_barrier(id) => register.barriers.retain(it => it.id != id)
    :remove_setting(id) => register.settings.retain(it => it.id != id)
    :remove_setup(id) => register.setups.retain(it => it.id != id)
    :set_fixed(id, is_fixed) => set_fixed(edit register, id, is_fixed)
    :set_wont_fix(id, is_wont_fix) => set_wont_fix(edit register, id, is_wont_fix)
    :set_tested(setup, section, is_tested) => set_tested(edit register, setup, section, is_tested)
  }
}

fn put_section(
  edit register: Register,
  section: Section,
  entries: [Id],
  exits: [Id],
  is_start: Bool,
) {
  claim is_made(old register, :put_section(section, entries, exits, is_start), register)

  id = section.id
  put(edit register.sections, section, it => it.id)
  links = entries.map(from => Link { from, to: id }) + exits.map(to => Link { from: id, to })
  swap_in(edit register.links, links, link => link.from == id or link.to == id)
  if is_start { register.start = id } else if register.start == id { register.start = none }
}

fn put_barrier(edit register: Register, barrier: Barrier, settings: [Id]) {
  claim is_made(old register, :put_barrier(barrier, settings), register)

  put(edit register.barriers, barrier, it => it.id)
  workarounds = settings.map(setting => Workaround { setting, barrier: barrier.id })
  swap_in(edit register.workarounds, workarounds, it => it.barrier == barrier.id)
}

fn put_setting(edit register: Register, setting: Setting, barriers: [Id]) {
  claim is_made(old register, :put_setting(setting, barriers), register)

  places = Set.of(setting.places).keys()
  put(edit register.settings, Setting { ..setting, places }, it => it.id)
  workarounds = barriers.map(barrier => Workaround { setting: setting.id, barrier })
  swap_in(edit register.workarounds, workarounds, it => it.setting == setting.id)
}

// Nobody has yet played with a limit that a setup has just gained, so its tests no longer count.
pub fn voids_tests(setup: Setup, new_limits: [Demand]) -> Bool {
  new_limits.any(demand => not setup.limits.has(demand))
}

fn put_setup(edit register: Register, id: Id, name: Str, chosen: [Demand]) {
  claim is_made(old register, :put_setup(id, name, chosen), register)

  limits = Demand.all.filter(demand => chosen.has(demand))
  prove every demand: Demand { limits.has(demand) == chosen.has(demand) }
  if edit register.setups.first_where(it => it.id == id) is some(setup) {
    if voids_tests(setup, limits) { setup.tested.clear() }
    (setup.name, setup.limits) = (name, limits)
  } else {
    register.setups.push(Setup { id, name, limits, tested: [] })
  }
}

// An exact copy is then edited, so that changing its limits costs the tests that it always does.
fn copy_setup(edit register: Register, original: Id, id: Id, name: Str, chosen: [Demand]) {
  claim is_made(old register, :copy_setup(original, id, name, chosen), register)

  if register.setup(id) is not none { return }
  if register.setup(original) is some(setup) { register.setups.push(Setup { ..setup, id }) }
  put_setup(edit register, id, name, chosen)
}

fn set_fixed(edit register: Register, id: Id, is_fixed: Bool) {
  claim is_made(old register, :set_fixed(id, is_fixed), register)

  edit barrier = register.barriers.first_where(it => it.id == id) else return
  barrier = Barrier { ..barrier, is_fixed, is_wont_fix: barrier.is_wont_fix and not is_fixed }
}

fn set_wont_fix(edit register: Register, id: Id, is_wont_fix: Bool) {
  claim is_made(old register, :set_wont_fix(id, is_wont_fix), register)

  edit barrier = register.barriers.first_where(it => it.id == id) else return
  if not barrier.is_fixed { barrier.is_wont_fix = is_wont_fix }
}

fn set_tested(edit register: Register, id: Id, section: Id, is_tested: Bool) {
  claim is_made(old register, :set_tested(id, section, is_tested), register)

  edit setup = register.setups.first_where(it => it.id == id) else return
  setup.tested.retain(other => other != section)
  if is_tested { setup.tested.push(section) }
}

fn put<T: Copy + Owned>(edit items: List<T>, item: T, id_of: fn(T) -> Id) {
  if items.find_where(it => id_of(it) == id_of(item)) is some(at) {
    items[at] = item
  } else {
    items.push(item)
  }
}

// Replaces the items that `is_replaced` picks with `wanted`. Those that are in both keep their
// places, so that saving a section unchanged doesn't rearrange the map.
fn swap_in<T: Equal + Copy + Owned>(edit items: List<T>, wanted: [T], is_replaced: fn(T) -> Bool) {
  claim if (old items).all_distinct(it => it) { items.all_distinct(it => it) }
  claim every item: T {
    items.has(item) == (wanted.has(item) or (old items).has(item) and not is_replaced(item))
  }

  items.retain(item => not is_replaced(item) or wanted.has(item))
  for item in wanted {
    if not items.has(item) { items.push(item) }
  }
}

// Drops whatever refers to something that has gone. The order matters: a section takes its
// connections with it, those take their barriers, and those take their workarounds.
fn drop_loose_ends(edit register: Register) {
  claim register.is_whole()
  claim if (old register).lists_each_once() { register.lists_each_once() }
  claim every setup in register.setups {
    every section in setup.tested { is_tested(old register.setups, setup.id, section) }
  }

  claim every fact: Fact {
    says(register, fact) == (says(old register, fact) and is_grounded(register, fact))
  }

  ids = register.sections.map(section => section.id)
  if register.start is some(id) and not ids.has(id) { register.start = none }
  register.links.retain(link => link.from != link.to and ids.has(link.from) and ids.has(link.to))
  register.settings =
    register.settings.map(it => Setting { ..it, places: it.places.filter(id => ids.has(id)) })
  register.setups =
    register.setups.map(it => Setup { ..it, tested: it.tested.filter(id => ids.has(id)) })
  register.barriers = register.barriers.filter(barrier => register.has_spot(barrier.spot))
  register.workarounds = register.workarounds.filter(workaround => register.has_both(workaround))
}
