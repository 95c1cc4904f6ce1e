part of workarounds

proof fn early_part_is_a_detour(
  register: Register,
  setup: Setup,
  trust: Trust,
  spot: Spot,
  passed: [Id],
  early: [Id],
) {
  require early.size <= passed.size
    and early == passed[..early.size]
    and not early.has(beyond(spot))

  claim if is_playable(register, setup, trust, passed) {
    every place in early { is_reached_before(register, setup, trust, spot, place) }
  }
}

spec fn is_closed_at(register: Register, spot: Spot, closed: Register) -> Bool {
  every setup: Setup {
    every trust: Trust {
      every passed: List<Id> {
        every section: Id {
          can_pass(closed, setup, trust, passed, section)
            == can_pass_avoiding(register, setup, trust, spot, passed, section)
        }
      }
    }
  }
}

proof fn closed_trace_has_the_detours(
  register: Register,
  setup: Setup,
  trust: Trust,
  spot: Spot,
  closed: Register,
  passed: [Id],
) {
  require is_closed_at(register, spot, closed) and is_full_trace(closed, setup, trust, passed)

  claim every place: Id {
    passed.has(place) == is_reached_before(register, setup, trust, spot, place)
  }

  // The trace is itself a detour, and it has every section of any other.
  prove is_detour(register, setup, trust, spot, passed)
  prove every order: List<Id> {
    if is_detour(register, setup, trust, spot, order) {
      every id in order { passed.has(id) }
    }
  } by {
    trace_has_every_play(closed, setup, trust, order, trust, passed)
  }
}
