// What the page reports about one setup: how each section stands, and whether the game can be
// finished.
import ./lemmas { played_is_connected, trace_has_every_play }
import ./meaning { can_enter, has_ending, has_route, is_connected, is_full_trace }
import ./register { Id, Register, Setup }
import ./trace { arrives_at, trace }

pub table Standing | label: Str {
  passable         | "Passable"
  // It was tested, but the way to it, or to a setting that it needs, hasn't been.
  unconfirmed      | "Unconfirmed"
  // Nothing that's known keeps the player out or stops them, but it still needs a test.
  untested         | "Untested"
  // The player can get in, but a barrier there stops them.
  blocked          | "Blocked"
  cut_off          | "Cut off"
}

pub table Verdict | label: Str {
  finishable      | "Can finish"
  // Nothing that's known closes every route, but each of those that are left needs testing.
  unconfirmed     | "Not confirmed"
  impossible      | "Can't finish"
  // Nobody could finish, since no connections lead from a start to an ending.
  unmapped        | "No route mapped"
}

// `sure` is the trace through tested sections, and `hoped` is the one that trusts the rest too.
// `standings` has one for each of the register's sections, in their order.
pub data Progress { sure: List<Id>, hoped: List<Id>, standings: List<Standing>, verdict: Verdict }

// A player whom no barrier affects, and who shows what the connections alone allow.
pub const anyone = Setup { id: 0, name: "", limits: [], tested: [] }

// Exactly one standing fits each section.
pub spec fn stands_as(
  register: Register,
  setup: Setup,
  progress: Progress,
  section: Id,
  standing: Standing,
) -> Bool {
  is_tested = setup.tested.has(section)
  (is_sure, is_hoped) = (progress.sure.has(section), progress.hoped.has(section))
  match standing {
    :passable => is_sure
    :unconfirmed => not is_sure and is_hoped and is_tested
    :untested => not is_sure and is_hoped and not is_tested
    :blocked => not is_sure and not is_hoped and can_enter(register, setup, progress.hoped, section)
    :cut_off =>
      not is_sure and not is_hoped and not can_enter(register, setup, progress.hoped, section)
  }
}

pub fn assess(register: Register, setup: Setup) -> Progress {
  claim is_full_trace(register, setup, :tested_only, result.sure)
  claim is_full_trace(register, setup, :untested_too, result.hoped)
  claim result.standings.size == register.sections.size
  claim every at, section in register.sections {
    stands_as(register, setup, result, section.id, result.standings[at])
  }

  claim (result.verdict is :finishable) == has_ending(register, result.sure)
  claim (result.verdict is :finishable | :unconfirmed)
    == (has_ending(register, result.sure) or has_ending(register, result.hoped))
  claim (result.verdict is :unmapped) == not has_route(register)
  claim result.sure.all_distinct(id => id)
  claim every id in result.sure { result.hoped.has(id) }

  sure = trace(register, setup, :tested_only)
  hoped = trace(register, setup, :untested_too)
  proof trace_has_every_play(register, setup, :tested_only, sure, :untested_too, hoped)
  proof played_is_connected(register, setup, :untested_too, hoped)
  standings =
    register.sections.map(section => standing_of(register, setup, sure, hoped, section.id))
  verdict = verdict_on(register, sure, hoped)
  Progress { sure, hoped, standings, verdict }
}

fn standing_of(register: Register, setup: Setup, sure: [Id], hoped: [Id], section: Id) -> Standing {
  if sure.has(section) {
    :passable
  } else if hoped.has(section) {
    if setup.tested.has(section) { :unconfirmed } else { :untested }
  } else if arrives_at(register, setup, hoped, section) {
    :blocked
  } else {
    :cut_off
  }
}

fn verdict_on(register: Register, sure: [Id], hoped: [Id]) -> Verdict {
  if includes_ending(register, sure) {
    :finishable
  } else if includes_ending(register, hoped) {
    :unconfirmed
  } else if includes_ending(register, connected(register)) {
    :impossible
  } else {
    :unmapped
  }
}

pub fn includes_ending(register: Register, sections: [Id]) -> Bool {
  register.sections.any(section => section.kind is :ending and sections.has(section.id))
}

// The sections that connections lead to from the start, whatever barriers are on the way.
pub fn connected(register: Register) -> List<Id> {
  claim every id: Id { result.has(id) == is_connected(register, id) }

  passed = trace(register, anyone, :untested_too)
  proof played_is_connected(register, anyone, :untested_too, passed)
  passed
}

pub fn Progress.standing(self, register: Register, section: Id) -> Standing? {
  @standings[try register.sections.find_where(it => it.id == section)]
}

pub fn Progress.count(self, standing: Standing) -> Int { @standings.count(it => it == standing) }
