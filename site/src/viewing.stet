// What the person has chosen to look at. None of it is saved.
import ./rules/essentials
import ./rules/fixing { with_fixed }
import ./rules/register { Id, Section }
import ./rules/traced { Traced }
import ./store

var chosen_setup: Id? = none
var chosen_section: Id? = none
var preview_ids = List<Id>()

// A preview shows the game as if some open barriers were fixed, and leaves the register alone.
pub live previewed =
  store.register.barriers.filter(it => @preview_ids.has(it.id) and not it.is_fixed)

pub live shown = with_fixed(store.register, @preview_ids)
pub live traces = @shown.setups.map(setup => Traced(@shown, setup))

// This is of the register itself, whatever is previewed.
pub live essential_for = essentials.essential_for(store.register)

pub live current: Traced? =
  @traces.first_where(it => it.setup.id == @chosen_setup) else @traces.first()

pub live section: Section? = @shown.sections.first_where(it => it.id == @chosen_section)

pub fn choose_section(id: Id?) { @chosen_section = id }

pub fn choose_setup(id: Id) { @chosen_setup = id }

pub fn is_previewed(barrier: Id) -> Bool { @previewed.any(it => it.id == barrier) }

pub fn set_previewed(barrier: Id, is_on: Bool) {
  @preview_ids.retain(id => id != barrier)
  if is_on { @preview_ids.push(barrier) }
}

pub fn preview_only(barriers: [Id]) { @preview_ids = barriers }

pub fn end_preview() { @preview_ids.clear() }

// Another register may use the same ids for other things.
pub fn reset() {
  (@chosen_setup, @chosen_section) = (none, none)
  end_preview()
}
