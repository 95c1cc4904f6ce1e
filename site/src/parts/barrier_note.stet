import ../rules/register { Barrier, Register }
import ../rules/traced { Traced }
import ../viewing
import ../wording { barrier_caption, effect_sentence }
import ./badges { WontFixBadge }
import ./token { Token }
import ./tones { effect_tone }

// A barrier, and what it means for one setup. `children` goes underneath.
pub view BarrierNote(register: Register, traced: Traced, barrier: Barrier, children: view()) {
  <li class="note">
    <Token demand={barrier.demand} tone={effect_tone(traced.effect(register, barrier))}/>
    <div>
      <strong>{barrier.name}</strong>
      <small>{barrier_caption(register, barrier)}</small>
      <WontFixBadge id={barrier.id}/>
      if viewing.is_previewed(barrier.id) {
        <p>"Fixed in this preview only."</p>
      } else {
        <p>{effect_sentence(register, traced, barrier)}</p>
      }
      children()
    </div>
  </li>
}
