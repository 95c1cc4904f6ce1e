// A slow, plain account of the rules, for tests to compare with.
import ./meaning { Trust }
import ./register { Id, Register, Setup, Spot }

// The model is a player who walks one step at a time, switches on what they find, and may go back
// to the start. It shares no code with `trace`.
pub fn walked(register: Register, setup: Setup, trust: Trust) -> List<Id> {
  start = register.start else return []
  var waiting: List<(Id, List<Id>)> = [(start, [])]
  var seen = Set<(Id, List<Id>)>(), found = Set<Id>()
  while waiting.pop() is some((here, switched_on)) {
    if not seen.add((here, switched_on)) { continue }
    if trust is :tested_only and not setup.tested.has(here) { continue }
    if is_barred(register, setup, switched_on, :inside(here)) { continue }
    found.add(here)
    now_on =
      register.settings.filter(it => switched_on.has(it.id) or it.places.has(here)).map(it => it.id)
    waiting.push((start, now_on))
    for link in register.links {
      if link.from == here and not is_barred(register, setup, now_on, :along(link)) {
        waiting.push((link.to, now_on))
      }
    }
  }

  found.keys().sorted()
}

fn is_barred(register: Register, setup: Setup, switched_on: [Id], spot: Spot) -> Bool {
  register.barriers
    .filter(it => it.spot == spot and not it.is_fixed and setup.limits.has(it.demand))
    .any(barrier => not register.settings_for(barrier.id).any(it => switched_on.has(it.id)))
}
