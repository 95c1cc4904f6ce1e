// The icons and tones that stand for the same things on every screen.
import icons { Drawing, Icon }
import ../rules/effects { Effect }
import ../rules/progress { Standing, Verdict }
import ../rules/register { Demand }

pub type Tone = good | maybe | unknown | bad | dim

pub table standing_tone(standing: Standing) -> Tone {
  :passable    => :good
  :unconfirmed => :maybe
  :untested    => :unknown
  :blocked     => :bad
  :cut_off     => :dim
}

pub table verdict_tone(verdict: Verdict) -> Tone {
  :finishable  => :good
  :unconfirmed => :maybe
  :impossible  => :bad
  :unmapped    => :dim
}

pub fn effect_tone(effect: Effect) -> Tone {
  match effect {
    :fixed | :harmless => :dim
    :worked_around => :good
    :maybe_worked_around => :maybe
    :in_the_way => :bad
  }
}

pub fn demand_icon(demand: Demand) -> Drawing {
  match demand {
    :hearing => icons.ear
    :sight => icons.eye
    :small_detail => icons.glasses
    :color => icons.palette
    :two_hands => icons.hand
    :mashing => icons.mouse_pointer_click
    :holding => icons.grip_horizontal
    :aiming => icons.crosshair
    :reflexes => icons.timer
    :motion => icons.vibrate
    :speech => icons.mic
    :reading => icons.book_open
    :memory => icons.brain
    :flashing => icons.zap
  }
}

pub fn tone_icon(tone: Tone) -> Drawing {
  match tone {
    :good => icons.circle_check
    :maybe => icons.circle_dashed
    :unknown => icons.circle_question_mark
    :bad => icons.octagon_x
    :dim => icons.lock
  }
}

pub view Mark(tone: Tone, label: Str) {
  <span class="mark" data-tone={tone}><Icon name={tone_icon(tone)}/>{label}</span>
}

pub view StandingMark(standing: Standing) {
  <Mark tone={standing_tone(standing)} label={standing.label}/>
}

pub view VerdictMark(verdict: Verdict) {
  <Mark tone={verdict_tone(verdict)} label={verdict.label}/>
}

// A barrier's token. It's solid if the barrier is in the way, and hollow if it isn't.
pub view Pip(demand: Demand, tone: Tone, ...span) {
  <span class="pip" data-tone={tone} ...><Icon name={demand_icon(demand)}/></span>
}
