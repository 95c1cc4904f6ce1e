// Fixes that haven't really been made, as the ranking, previews and plans all suppose them.
import ./register { Barrier, Id, Register }
import ./unlocking { is_with_fixed }

// The register as it would be if these barriers were fixed, and the retests had passed.
pub fn with_fixed(register: Register, ids: [Id]) -> Register {
  claim is_with_fixed(register, ids, result)
  claim if register.is_sound() { result.is_sound() }

  barriers = register.barriers.map(it => if ids.has(it.id) {
    Barrier { ..it, is_fixed: true, is_wont_fix: false }
  } else {
    it
  })

  Register { ..register, barriers }
}
