part of plan_promises

proof fn stuck_is_exhausted(
  register: Register,
  setup: Setup,
  fixes: [Id],
  fixed: Register,
  passed: [Id],
) {
  require is_with_fixed(register, fixes, fixed)

  claim is_stuck(register, setup, fixes, passed)
    == (is_exhausted(fixed, setup, :untested_too, passed) and not has_ending(fixed, passed))
}

proof fn verdict_follows(register: Register, setup: Setup, fixes: [Id]) {
  claim if lets_finish(register, setup, fixes) { is_open_with(register, setup, fixes) }
  claim if has_route(register) and not lets_finish(register, setup, fixes) {
    is_shut_with(register, setup, fixes)
  }

  if with_fixed(register, fixes) returns fixed and assess(fixed, setup) returns progress {
    stuck_is_exhausted(register, setup, fixes, fixed, progress.hoped)
    prove every passed: List<Id> {
      if is_stuck(register, setup, fixes, passed) { not has_ending(fixed, progress.hoped) }
    } by {
      trace_has_every_play(fixed, setup, :untested_too, progress.hoped, :untested_too, passed)
    }
  }
}
