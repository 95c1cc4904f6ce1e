// The icons and tones that stand for the same things on every screen.
import icons { Drawing, Icon }
import ../rules/progress { Standing, Verdict }

pub type Tone = good | maybe | unknown | bad | dim

pub table standing_tone(standing: Standing) -> Tone {
  :passable    => :good
  :unconfirmed => :maybe
  :untested    => :unknown
  :blocked     => :bad
  :cut_off     => :dim
}

pub table verdict_tone(verdict: Verdict) -> Tone {
  :finishable  => :good
  :unconfirmed => :maybe
  :impossible  => :bad
  :unmapped    => :dim
}

pub fn tone_icon(tone: Tone) -> Drawing {
  match tone {
    :good => icons.circle_check
    :maybe => icons.circle_dashed
    :unknown => icons.circle_question_mark
    :bad => icons.octagon_x
    :dim => icons.lock
  }
}

pub view Mark(tone: Tone, label: Str) {
  <span class="mark" data-tone={tone}><Icon name={tone_icon(tone)}/>{label}</span>
}

pub view StandingMark(standing: Standing) {
  <Mark tone={standing_tone(standing)} label={standing.label}/>
}

pub view VerdictMark(verdict: Verdict) {
  <Mark tone={verdict_tone(verdict)} label={verdict.label}/>
}
