// Every way in which a register can be changed.
import ./register { Barrier, Demand, Id, Link, Register, Section, Setting, Setup, Workaround }

// A `put` adds a record, or replaces the one that has its id.
pub type Change =
  | rename_game(Text)
  | put_section(section: Section, entries: List<Id>, exits: List<Id>, is_start: Bool)
  | put_barrier(barrier: Barrier, settings: List<Id>)
  | put_setting(setting: Setting, barriers: List<Id>)
  | put_setup(id: Id, name: Text, limits: List<Demand>)
  | remove_section(Id)
  | remove_barrier(Id)
  | remove_setting(Id)
  | remove_setup(Id)
  | set_fixed(barrier: Id, is_fixed: Bool)
  | set_tested(setup: Id, section: Id, is_tested: Bool)

spec fn is_tested(setups: [Setup], setup: Id, section: Id) -> Bool {
  any it in setups { it.id == setup and it.tested.has(section) }
}

pub fn apply(edit register: Register, change: Change) {
  claim register.is_whole()
  claim if (old register).lists_each_once() { register.lists_each_once() }

  // A section only becomes tested when someone says that it was.
  claim every setup in register.setups {
    every section in setup.tested {
      is_tested(old register.setups, setup.id, section)
        or change == :set_tested(setup.id, section, true)
    }
  }

  match change {
    :rename_game(name) => register.game = name
    :put_section(section, entries, exits, is_start) => {
      put_section(edit register, section, entries, exits, is_start)
    }
    :put_barrier(barrier, settings) => put_barrier(edit register, barrier, settings)
    :put_setting(setting, barriers) => put_setting(edit register, setting, barriers)
    :put_setup(id, name, limits) => put_setup(edit register.setups, id, name, limits)
    :remove_section(id) => register.sections.retain(it => it.id != id)
    :remove_barrier(id) => register.barriers.retain(it => it.id != id)
    :remove_setting(id) => register.settings.retain(it => it.id != id)
    :remove_setup(id) => register.setups.retain(it => it.id != id)
    :set_fixed(id, is_fixed) => {
      if edit register.barriers.first_where(it => it.id == id) is some(barrier) {
        barrier.is_fixed = is_fixed
      }
    }
    :set_tested(setup, section, is_tested) =>
      set_tested(edit register.setups, setup, section, is_tested)
  }

  drop_loose_ends(edit register)
}

fn put_section(
  edit register: Register,
  section: Section,
  entries: [Id],
  exits: [Id],
  is_start: Bool,
) {
  claim if (old register).lists_each_once() { register.lists_each_once() }
  claim identical(register.setups, old register.setups)

  id = section.id
  put(edit register.sections, section, it => it.id)
  links = entries.map(from => Link { from, to: id }) + exits.map(to => Link { from: id, to })
  swap_in(edit register.links, links, link => link.from == id or link.to == id)
  if is_start { register.start = id } else if register.start == id { register.start = none }
}

fn put_barrier(edit register: Register, barrier: Barrier, settings: [Id]) {
  claim if (old register).lists_each_once() { register.lists_each_once() }
  claim identical(register.setups, old register.setups)

  put(edit register.barriers, barrier, it => it.id)
  workarounds = settings.map(setting => Workaround { setting, barrier: barrier.id })
  swap_in(edit register.workarounds, workarounds, it => it.barrier == barrier.id)
}

fn put_setting(edit register: Register, setting: Setting, barriers: [Id]) {
  claim if (old register).lists_each_once() { register.lists_each_once() }
  claim identical(register.setups, old register.setups)

  places = Set.of(setting.places).keys()
  put(edit register.settings, Setting { ..setting, places }, it => it.id)
  workarounds = barriers.map(barrier => Workaround { setting: setting.id, barrier })
  swap_in(edit register.workarounds, workarounds, it => it.setting == setting.id)
}

// Nobody has yet played with a limit that a setup has just gained, so its tests no longer count.
pub fn voids_tests(setup: Setup, new_limits: [Demand]) -> Bool {
  new_limits.any(demand => not setup.limits.has(demand))
}

fn put_setup(edit setups: List<Setup>, id: Id, name: Str, chosen: [Demand]) {
  limits = Demand.all.filter(demand => chosen.has(demand))
  if edit setups.first_where(it => it.id == id) is some(setup) {
    if voids_tests(setup, limits) { setup.tested.clear() }
    (setup.name, setup.limits) = (name, limits)
  } else {
    setups.push(Setup { id, name, limits, tested: [] })
  }
}

fn set_tested(edit setups: List<Setup>, id: Id, section: Id, is_tested: Bool) {
  edit setup = setups.first_where(it => it.id == id) else return
  setup.tested.retain(other => other != section)
  if is_tested { setup.tested.push(section) }
}

fn put<T: Copy + Owned>(edit items: List<T>, item: T, id_of: fn(T) -> Id) {
  if items.find_where(it => id_of(it) == id_of(item)) is some(at) {
    items[at] = item
  } else {
    items.push(item)
  }
}

// Replaces the items that `is_replaced` picks with `wanted`. Those that are in both keep their
// places, so that saving a section unchanged doesn't rearrange the map.
fn swap_in<T: Equal + Copy + Owned>(edit items: List<T>, wanted: [T], is_replaced: fn(T) -> Bool) {
  claim if (old items).all_distinct(it => it) { items.all_distinct(it => it) }

  items.retain(item => not is_replaced(item) or wanted.has(item))
  for item in wanted {
    if not items.has(item) { items.push(item) }
  }
}

// Drops whatever refers to something that has gone. The order matters: a section takes its
// connections with it, those take their barriers, and those take their workarounds.
fn drop_loose_ends(edit register: Register) {
  claim register.is_whole()
  claim if (old register).lists_each_once() { register.lists_each_once() }
  claim every setup in register.setups {
    every section in setup.tested { is_tested(old register.setups, setup.id, section) }
  }

  ids = register.sections.map(section => section.id)
  if register.start is some(id) and not ids.has(id) { register.start = none }
  register.links.retain(link => link.from != link.to and ids.has(link.from) and ids.has(link.to))
  for edit setting in register.settings { setting.places.retain(id => ids.has(id)) }
  for edit setup in register.setups { setup.tested.retain(id => ids.has(id)) }
  register.barriers = register.barriers.filter(barrier => register.has_spot(barrier.spot))
  register.workarounds = register.workarounds.filter(workaround => register.has_both(workaround))
}
