import icons { Drawing, Icon }
import ../rules/register { Demand }
import ./tones { Tone }

// A barrier's token. It's solid if the barrier is in the way, and hollow if it isn't.
pub view Token(demand: Demand, tone: Tone, ...span) {
  <span class="token" data-tone={tone} ...><Icon name={demand_icon(demand)}/></span>
}

pub fn demand_icon(demand: Demand) -> Drawing {
  match demand {
    :hearing => icons.ear
    :sight => icons.eye
    :small_detail => icons.glasses
    :color => icons.palette
    :two_hands => icons.hand
    :mashing => icons.mouse_pointer_click
    :holding => icons.grip_horizontal
    :aiming => icons.crosshair
    :reflexes => icons.timer
    :motion => icons.vibrate
    :speech => icons.mic
    :reading => icons.book_open
    :memory => icons.brain
    :flashing => icons.zap
  }
}
