// The sentences that explain a trace. The screens and the report share them.
import ./rules/progress { Progress, Standing, connected }
import ./rules/ranking { Fix, Gain }
import ./rules/register { Barrier, Id, Register, Setting, Spot }
import ./rules/retests { Retest }
import ./rules/trace { arrives_at }
import ./rules/traced { Traced }
import ./rules/workarounds { shared_settings, way_around }

pub const bypassed_heading = "Barred, but there's another way"

// Joins names as in "a, b and c".
pub fn listed(names: [Text], last_word: Str = "and") -> Text {
  last = names.last() else return ""
  if names.size == 1 { last } else { "{names[..names.size - 1].join(", ")} {last_word} {last}" }
}

// The names of these sections, in the register's order.
pub fn section_names(register: Register, ids: [Id]) -> List<Text> {
  register.sections.filter(section => ids.has(section.id)).map(section => section.name)
}

pub fn section_name(register: Register, id: Id) -> Text {
  register.section(id)?.name else "a section that has been deleted"
}

pub fn spot_name(register: Register, spot: Spot) -> Text {
  match spot {
    :inside(id) => section_name(register, id)
    :along(link) => "{section_name(register, link.from)} → {section_name(register, link.to)}"
  }
}

// The line under a barrier's name, which says where it is and what it demands.
pub fn barrier_caption(register: Register, barrier: Barrier) -> Text {
  "{spot_name(register, barrier.spot)} · {barrier.demand.label}"
}

// Goes after a barrier's name, where there's only room for text.
pub fn wont_fix_suffix(barrier: Barrier) -> Str {
  if barrier.is_wont_fix { " (Won't fix)" } else { "" }
}

pub fn verdict_sentence(register: Register, progress: Progress) -> Text {
  match progress.verdict {
    :finishable => finishable_sentence(register, progress)
    :unconfirmed => "No known barrier closes the way to an ending, but that relies on sections that haven't been tested."
    :impossible => "Barriers close every route to an ending."
    :unmapped if register.start is none => "No section is marked as the start."
    :unmapped if not register.sections.any(it => it.kind is :ending) =>
      "No section is marked as an ending."
    :unmapped => "No connections lead from the start to an ending."
  }
}

// Barriers are to blame only for the sections that connections lead to.
fn finishable_sentence(register: Register, progress: Progress) -> Text {
  shut = progress.count(:blocked) + progress.count(:cut_off)
  unconnected = if shut == 0 { 0 } else { register.sections.size - connected(register).size }
  closed = shut - unconnected

  var text = "A tested route reaches an ending"
  if closed > 0 {
    text.add(", though {closed.with_noun("optional section is", "optional sections are")} closed")
  }

  if unconnected > 0 {
    text.add(". {unconnected.with_noun("section isn't", "sections aren't")} connected to the start")
  }

  "{text}."
}

pub fn standing_sentence(register: Register, section: Id, standing: Standing) -> Text {
  match standing {
    :passable => "It has been tested, and so has a way to it."
    :unconfirmed => "It has been tested, but the way to it, or to a setting that it needs, hasn't."
    :untested => "No known barrier is in the way, but it hasn't been tested with this setup."
    :blocked => "No known barrier keeps this setup out, but one inside stops it."
    :cut_off if connected(register).has(section) => "Every way to it is closed by a barrier."
    :cut_off => "No connections lead here from the start."
  }
}

pub fn effect_sentence(register: Register, traced: Traced, barrier: Barrier) -> Text {
  match traced.effect(register, barrier) {
    :fixed => "Fixed."
    :harmless => "It doesn't affect this setup."
    :worked_around => "{switched_on(register, traced, barrier)}, gets around it."
    :maybe_worked_around => "{switched_on(register, traced, barrier)}, may get around it. Getting there still needs testing."
    :in_the_way => {
      settings = register.settings_for(barrier.id)
      if settings.is_empty() { return "No setting gets around it." }
      settings.map(setting => out_of_reach(register, setting, barrier)).join(" ")
    }
  }
}

fn switched_on(register: Register, traced: Traced, barrier: Barrier) -> Text {
  setting = way_around(register, traced.setup, traced.progress, barrier)
    else panic("a barrier that's worked around has a setting")
  "“{setting.name}”, in {listed(section_names(register, setting.places), last_word: "or")}"
}

fn out_of_reach(register: Register, setting: Setting, barrier: Barrier) -> Text {
  reason = match setting.places {
    [] => "there's nowhere to switch it on"
    [only] if barrier.spot == :inside(only) => "it's switched on behind this very barrier"
    else => "it's switched on in {listed(section_names(register, setting.places), last_word: "or")}, which this setup can't get through"
  }

  "“{setting.name}” would get around it, but {reason}."
}

// Names the tests that an edit took away. It's empty if there were none.
pub fn test_again_sentence(register: Register, taken: [Retest]) -> Text {
  parts = register.setups.filter_map(setup => {
    names = section_names(register, taken.filter(it => it.setup == setup.id).map(it => it.section))
    if names.is_empty() { none } else { some("Test again with “{setup.name}”: {listed(names)}.") }
  })

  parts.join(" ")
}

// `fix` is from a ranking for one setup.
pub fn unlock_sentence(register: Register, fix: Fix) -> Text {
  gain = fix.gains.first() else return "Fixing only this unlocks nothing."
  is_sure = gain.confirms_ending(register)
  sure_ending = if is_sure { ", including an ending" } else { "" }
  hoped_ending = if gain.opens_ending and not is_sure { ", including an ending" } else { "" }
  promise = "A fix unlocks {gain.passable.size.with_noun("section", "sections")}{sure_ending}."
  match (gain.passable.size, gain.to_confirm.size) {
    (_, 0) => promise
    (0, pending) =>
      "Pending tests, a fix may unlock {pending.with_noun("section", "sections")}{hoped_ending}."
    (_, pending) => "{promise} Pending tests, it may unlock {pending} more{hoped_ending}."
  }
}

pub fn gain_sentence(register: Register, gain: Gain) -> Text {
  var parts = List<Text>()
  if not gain.passable.is_empty() {
    parts.push("Passable once retested: {listed(section_names(register, gain.passable))}.")
  }

  if not gain.to_confirm.is_empty() {
    parts.push("Open, pending tests: {listed(section_names(register, gain.to_confirm))}.")
  }

  parts.join(" ")
}

// Why fixing this barrier alone would unlock nothing for these setups. `on_routes` is what
// `connected` gives, which is too slow to ask for each barrier.
pub fn no_gain_sentence(
  register: Register,
  on_routes: [Id],
  traces: [Traced],
  barrier: Barrier,
) -> Text {
  affected = traces.filter(it => barrier.affects(it.setup))
  stopped = affected.filter(it => it.effect(register, barrier) is :in_the_way)
  if affected.is_empty() {
    "It affects no setup that's counted here."
  } else if stopped.is_empty() {
    workaround_sentence(register, affected, barrier)
  } else if barrier.spot is :along(link)
      and stopped.all(it => arrives_at(register, it.setup, it.progress.hoped, link.to)) {
    "There's another way to {section_name(register, link.to)}."
  } else if not on_routes.has(barrier.spot.section()) {
    "No connections lead to it from the start."
  } else {
    "Another barrier is in the way too."
  }
}

// Each of these setups can get around the barrier, though perhaps not all by the same setting.
fn workaround_sentence(register: Register, traces: [Traced], barrier: Barrier) -> Text {
  common = shared_settings(register, traces, barrier)
  if not common.is_empty() {
    return "It has a workaround in {any_of(common)}, which no known barrier keeps out of reach."
  }

  parts = traces.map(it => "{any_of(shared_settings(register, [it], barrier))} for {it.setup.name}")
  "Each setup has a workaround that no known barrier keeps out of its reach: {parts.join("; ")}."
}

fn any_of(settings: [Setting]) -> Text {
  listed(settings.map(setting => "“{setting.name}”"), last_word: "or")
}

expect listed([]) == "" and listed(["a"]) == "a" and listed(["a", "b", "c"]) == "a, b and c"
