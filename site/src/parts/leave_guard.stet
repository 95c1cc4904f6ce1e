import router

// Has the browser ask before the tab is closed or reloaded, while there's work to lose. It draws
// nothing.
pub view LeaveGuard(is_on: Bool) {
  live leaving = router.hold_before_leaving(is_on, "Leave without saving?")

  // A move to another screen keeps both the register and the open form.
  task allow_other_screens {
    run while @leaving.is_held

    @leaving.go_on()
  }
}
