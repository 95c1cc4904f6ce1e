// Which settings the page may name as getting around a barrier.
import ./meaning { can_switch_on }
import ./progress { Progress }
import ./register { Barrier, Register, Setting, Setup, Workaround }
import ./trace { is_available }

// The settings for this barrier that every one of these setups can get to, if the untested sections
// turn out well.
pub fn shared_settings(
  register: Register,
  traces: [(Setup, Progress)],
  barrier: Barrier,
) -> List<Setting> {
  claim every setting: Setting {
    result.has(setting)
      == (register.settings.has(setting)
        and register.workarounds.has(Workaround { setting: setting.id, barrier: barrier.id })
        and (every (_, progress) in traces { can_switch_on(register, progress.hoped, setting.id) }))
  }

  register.settings_for(barrier.id).filter(setting => {
    traces.all(((_, progress)) => is_available(register, progress.hoped, setting.id))
  })
}
