// What the person has chosen to look at. None of it is saved.
import ./rules/progress { Progress, assess }
import ./rules/register { Id, Setup }
import ./store

pub data Traced { setup: Setup, progress: Progress }

var chosen_setup: Id? = none

pub live shown = store.register
pub live traces = @shown.setups.map(setup => Traced { setup, progress: assess(@shown, setup) })

pub live current: Traced? =
  @traces.first_where(it => it.setup.id == @chosen_setup) else @traces.first()

pub fn choose_setup(id: Id) { @chosen_setup = id }
