// The tones that stand for the same things on every screen, and the labels that are drawn in them.
import icons { Drawing, Icon }
import ../rules/effects { Effect }
import ../rules/progress { Standing, Verdict }

pub type Tone = good | maybe | unknown | bad | dim

pub table standing_tone(standing: Standing) -> Tone {
  :passable    => :good
  :unconfirmed => :maybe
  :untested    => :unknown
  :blocked     => :bad
  :cut_off     => :dim
}

pub table verdict_tone(verdict: Verdict) -> Tone {
  :finishable  => :good
  :unconfirmed => :maybe
  :impossible  => :bad
  :unmapped    => :dim
}

pub fn effect_tone(effect: Effect) -> Tone {
  match effect {
    :fixed | :harmless => :dim
    :worked_around => :good
    :maybe_worked_around => :maybe
    :in_the_way => :bad
  }
}

pub fn tone_icon(tone: Tone) -> Drawing {
  match tone {
    :good => icons.circle_check
    :maybe => icons.circle_dashed
    :unknown => icons.circle_question_mark
    :bad => icons.octagon_x
    :dim => icons.lock
  }
}

pub view ToneLabel(tone: Tone, label: Str) {
  <span class="tone-label" data-tone={tone}><Icon name={tone_icon(tone)}/>{label}</span>
}

pub view StandingLabel(standing: Standing) {
  <ToneLabel tone={standing_tone(standing)} label={standing.label}/>
}

pub view VerdictLabel(verdict: Verdict) {
  <ToneLabel tone={verdict_tone(verdict)} label={verdict.label}/>
}
