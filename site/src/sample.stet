// The made-up game that a first visit shows.
import ./rules/register {
  Barrier, Demand, Id, Kind, Link, Register, Section, Setting, Setup, Spot, Workaround,
}

table Place | label: Str         | kind: Kind {
  title     | "Title screen"     | :play
  options   | "Options menu"     | :menu
  wreck     | "The shipwreck"    | :play
  harbor    | "Harbor town"      | :play
  pause     | "Pause menu"       | :menu
  fishing   | "Fishing contest"  | :play
  cliffs    | "Cliff path"       | :play
  caves     | "Sea caves"        | :play
  tower     | "Bell tower"       | :play
  vault     | "Smugglers' vault" | :play
  clockwork | "Clockwork hall"   | :play
  duel      | "Keeper's duel"    | :play
  dawn      | "First light"      | :ending
}

fn Place.id(self) -> Id { Int(self) + 1 }

fn ids(places: [Place]) -> List<Id> { places.map(place => place.id()) }

fn link(from: Place, to: Place) -> Link { Link { from: from.id(), to: to.id() } }

fn inside(place: Place) -> Spot { :inside(place.id()) }

pub const sample = Register {
  game: "The Drowned Lighthouse",
  start: Place.title.id(),
  sections: Place.all.map(place => Section { id: place.id(), name: place.label, kind: place.kind }),
  links: [
    link(:title, :options), link(:title, :wreck), link(:wreck, :harbor), link(:harbor, :pause),
    link(:harbor, :fishing), link(:harbor, :cliffs), link(:harbor, :caves), link(:cliffs, :tower),
    link(:caves, :tower), link(:caves, :vault), link(:tower, :clockwork), link(:vault, :clockwork),
    link(:clockwork, :duel), link(:duel, :dawn),
  ],
  barriers: [
    barrier(
      21,
      "Options aren't narrated",
      inside(:options),
      :sight,
      "Narration is off at first, and its switch is on the third tab.",
    ),
    barrier(22, "Rowing needs both triggers", inside(:wreck), :two_hands),
    barrier(23, "Rocks give no audio warning", inside(:wreck), :sight),
    barrier(
      24,
      "Pause wheel needs two hands",
      inside(:pause),
      :two_hands,
      "It stays open only while the left trigger is down, and is steered with the right stick.",
    ),
    barrier(
      25,
      "Mash to reel in",
      inside(:fishing),
      :mashing,
      "About seven presses a second, for ten seconds.",
    ),
    barrier(26, "Hold to keep your grip", inside(:cliffs), :holding),
    barrier(27, "Hidden door is found by its echo", :along(link(:caves, :vault)), :hearing),
    barrier(28, "Bell order is a sound-only clue", inside(:tower), :hearing),
    barrier(29, "Two levers must be pulled at once", inside(:clockwork), :two_hands),
    barrier(30, "Gears differ only in color", inside(:clockwork), :color),
    barrier(31, "Gears give no audio cue", inside(:clockwork), :sight),
    barrier(
      32,
      "Half a second to parry",
      inside(:duel),
      :reflexes,
      "Three misses restart the fight.",
    ),
    Barrier { ..barrier(33, "Tide table is tiny", inside(:harbor), :small_detail), is_fixed: true },
  ],
  settings: [
    Setting { id: 41, name: "Menu narration", places: ids([:options]) },
    Setting { id: 42, name: "Auto-row", places: ids([:options]) },
    Setting { id: 43, name: "Navigation pings", places: ids([:options]) },
    Setting { id: 44, name: "Sound captions", places: ids([:options, :pause]) },
    Setting { id: 45, name: "Remap controls", places: ids([:pause]) },
    Setting { id: 46, name: "Toggle holds", places: ids([:pause]) },
    Setting { id: 47, name: "Shape markers", places: ids([:pause]) },
  ],
  workarounds: [(41, 21), (42, 22), (43, 23), (44, 28), (45, 29), (46, 26), (47, 30)].map(
    ((setting, barrier)) => Workaround { setting, barrier }
  ),
  setups: [
    setup(51, "One-handed", [:two_hands, :motion], untested: [:caves, :duel]),
    setup(52, "Without sound", [:hearing], untested: []),
    setup(53, "Without sight", [:sight, :small_detail, :color], untested: [
      :fishing, :cliffs, :caves, :tower, :vault, :duel, :dawn,
    ]),
    setup(54, "Color-blind", [:color], untested: [:vault, :duel]),
    setup(55, "Low dexterity", [:mashing, :holding, :reflexes], untested: [:dawn]),
  ],
}

fn barrier(id: Id, name: Str, spot: Spot, demand: Demand, notes: Str = "") -> Barrier {
  Barrier { id, name, spot, demand, notes }
}

fn setup(id: Id, name: Str, limits: [Demand], untested: [Place] = []) -> Setup {
  Setup { id, name, limits, tested: ids(Place.all.filter(place => not untested.has(place))) }
}

expect sample.is_whole() and sample.has_no_repeats()
