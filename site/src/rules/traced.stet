// A setup together with how far it gets.
import ./effects { Effect, effect_of }
import ./progress { Progress, assess }
import ./register { Barrier, Register, Setup }

pub data Traced { setup: Setup, progress: Progress }

pub fn Traced.new(register: Register, setup: Setup) -> Traced {
  Traced { setup, progress: assess(register, setup) }
}

pub fn Traced.effect(self, register: Register, barrier: Barrier) -> Effect {
  effect_of(register, @setup, @progress, barrier)
}
