// What testers record about one game. Nothing here is worked out: trace.stet does that.
import json { Json }

pub type Id = Int

// Something that a game can ask of a player. A barrier makes one demand, and it stands in the way
// of each setup that can't meet it.
pub table Demand | label: Str        | example: Str {
  hearing        | "Hearing"         | "a clue or a warning that is only a sound"
  sight          | "Sight"           | "a menu or a route with no narration or audio cue"
  small_detail   | "Sharp sight"     | "tiny text, or low contrast"
  color          | "Color vision"    | "things that differ only in color"
  two_hands      | "Two hands"       | "both sticks, or buttons far apart, at once"
  mashing        | "Rapid presses"   | "a button that must be mashed"
  holding        | "Long holds"      | "a button that must be held down"
  aiming         | "Precise aim"     | "a small or moving target"
  reflexes       | "Quick reactions" | "a prompt with a short time limit"
  motion         | "Motion controls" | "shaking or tilting the controller"
  speech         | "Speech"          | "a voice command"
  reading        | "Reading"         | "long or timed text that is never read aloud"
  memory         | "Memory"          | "a code or a task that is shown only once"
  flashing       | "Flashing lights" | "strobes, or a shaking camera"
}

pub table Kind | label: Str {
  play         | "Part of the game"
  menu         | "Settings menu"
  ending       | "Ending"
}

pub data Section { key id: Id, name: Text, kind: Kind }

// A connection leads one way. A way back is a second one.
pub data Link { from: Id, to: Id }

// A barrier blocks either a whole section or just one of its ways out.
pub type Spot = inside(Id) | along(Link)

// No plan uses a barrier that's marked "Won't fix". In every other way it's open.
pub data Barrier {
  key id: Id,
  name: Text,
  spot: Spot,
  demand: Demand,
  notes: Text = "",
  is_fixed: Bool = false,
  is_wont_fix: Bool = false,
} where not (is_fixed and is_wont_fix)

// `places` has the sections where it can be switched on.
pub data Setting { key id: Id, name: Text, places: List<Id> }

pub data Workaround { setting: Id, barrier: Id }

// `limits` has the demands that this way of playing can't meet. `tested` has the sections that
// someone has played like this, recording each barrier in them and on their ways out.
pub data Setup { key id: Id, name: Text, limits: List<Demand>, tested: List<Id> }

// No field has a default, so that another program's JSON can't pass for an empty register.
pub data Register {
  game: Text,
  start: Id?,
  sections: List<Section>,
  links: List<Link>,
  barriers: List<Barrier>,
  settings: List<Setting>,
  workarounds: List<Workaround>,
  setups: List<Setup>,
}

pub Register is Json { is_saved = true }

pub fn Register.new(game: Str) -> Register {
  Register {
    game,
    start: none,
    sections: [],
    links: [],
    barriers: [],
    settings: [],
    workarounds: [],
    setups: [],
  }
}

// The section in which a player meets whatever is at this spot.
pub fn Spot.section(self) -> Id {
  match self {
    :inside(id) => id
    :along(link) => link.from
  }
}

pub fn Barrier.affects(self, setup: Setup) -> Bool { not @is_fixed and setup.limits.has(@demand) }

pub fn Register.section(self, id: Id) -> read Section? { @sections.first_where(it => it.id == id) }
pub fn Register.barrier(self, id: Id) -> read Barrier? { @barriers.first_where(it => it.id == id) }
pub fn Register.setting(self, id: Id) -> read Setting? { @settings.first_where(it => it.id == id) }
pub fn Register.setup(self, id: Id) -> read Setup? { @setups.first_where(it => it.id == id) }

pub fn Register.has_section(self, id: Id) -> Bool { @sections.any(it => it.id == id) }

pub fn Register.has_spot(self, spot: Spot) -> Bool {
  match spot {
    :inside(id) => @has_section(id)
    :along(link) => @links.has(link)
  }
}

pub fn Register.has_both(self, workaround: Workaround) -> Bool {
  @settings.any(it => it.id == workaround.setting)
    and @barriers.any(it => it.id == workaround.barrier)
}

pub fn Register.entries(self, section: Id) -> List<Id> {
  @links.filter(link => link.to == section).map(link => link.from)
}

pub fn Register.exits(self, section: Id) -> List<Id> {
  @links.filter(link => link.from == section).map(link => link.to)
}

pub fn Register.settings_for(self, barrier: Id) -> List<Setting> {
  @settings.filter(setting => @workarounds.has(Workaround { setting: setting.id, barrier }))
}

pub fn Register.barriers_for(self, setting: Id) -> List<Barrier> {
  @barriers.filter(barrier => @workarounds.has(Workaround { setting, barrier: barrier.id }))
}

// Whether everything that a record refers to is in the register.
pub fn Register.is_whole(self) -> Bool {
  (if @start is some(id) { @has_section(id) } else { true })
    and @links.all(
      link => link.from != link.to and @has_section(link.from) and @has_section(link.to)
    )
    and @barriers.all(barrier => @has_spot(barrier.spot))
    and @settings.all(setting => setting.places.all(id => @has_section(id)))
    and @workarounds.all(workaround => @has_both(workaround))
    and @setups.all(setup => setup.tested.all(id => @has_section(id)))
}

pub spec fn Register.lists_each_once(self) -> Bool {
  @sections.all_distinct(it => it.id)
    and @barriers.all_distinct(it => it.id)
    and @settings.all_distinct(it => it.id)
    and @setups.all_distinct(it => it.id)
    and @links.all_distinct(it => it)
    and @workarounds.all_distinct(it => it)
    and (every setting in @settings { setting.places.all_distinct(it => it) })
    and (every setup in @setups {
      setup.limits.all_distinct(it => it) and setup.tested.all_distinct(it => it)
    })
}

// The page only holds registers like this: a file has to be one, and each change keeps it so.
pub spec fn Register.is_sound(self) -> Bool { @is_whole() and @lists_each_once() }

pub fn Register.has_no_repeats(self) -> Bool {
  claim result == @lists_each_once()

  are_distinct(@sections.map(it => it.id))
    and are_distinct(@barriers.map(it => it.id))
    and are_distinct(@settings.map(it => it.id))
    and are_distinct(@setups.map(it => it.id))
    and are_distinct(@links)
    and are_distinct(@workarounds)
    and @settings.all(setting => are_distinct(setting.places))
    and @setups.all(setup => are_distinct(setup.limits) and are_distinct(setup.tested))
}

fn are_distinct<T: Key + Copy>(items: [T]) -> Bool { Set.of(items).size == items.size }
