// What plans make of a barrier. These go by the register itself, and never by a preview.
import ../plan_wording { essential_sentence }
import ../rules/register { Id }
import ../store
import ../viewing

pub view WontFixBadge(id: Id) {
  if store.register.barrier(id)?.is_wont_fix == true {
    <span class="badge warning wont-fix">"Won't fix"</span>
  }
}

pub view EssentialBadge(id: Id) {
  if viewing.essential_for.get(id) is some(setups) {
    <span class="badge primary essential">{essential_sentence(setups)}</span>
  }
}
