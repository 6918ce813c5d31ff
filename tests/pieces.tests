// Models and checks for runs that are made in pieces. The parameters are the uniform numbers.
import nested { Run, Settings }
import ./models { log_normal }

pub type Drawn = Run<List<F64>>

pub type Model = bell | spike | stairs | mesa | zeros | pole | flat | nowhere

pub fn Model.score(self, at: [F64]) -> F64 {
  match self {
    :bell => at.sum(x => log_normal(x, 0.5, 0.03))
    :spike => {
      wide = at.sum(x => log_normal(x, 0.5, 0.1))
      narrow = at.sum(x => log_normal(x, 0.5, 0.01))
      (wide.exp() + 100.0 * narrow.exp()).ln()
    }
    :stairs => at.sum(x => 3.0 * (6.0 * x).floor())
    // It has impossible ground, ties on its slopes and a smooth top.
    :mesa =>
      at.sum(x => if x < 0.2 { nested.impossible } else { (4.0 * x).floor() + max(x - 0.8, 0.0) })
    // 0 and -0 tie, but aren't the same bits.
    :zeros => if at.any(x => x > 0.8) {
      at.sum()
    } else if at.any(x => x < 0.4) {
      -0.0
    } else {
      0.0
    }
    // Its average is infinite, so a run ends up stuck.
    :pole => at.sum(x => -2.0 * (1.0 - x).ln())
    :flat => -2.0
    :nowhere => nested.impossible
  }
}

pub fn numbers(uniforms: [F64]) -> List<F64> { copy uniforms }

pub fn Model.run(self, settings: Settings) -> Drawn {
  nested.sample(settings, numbers, at => @score(at))
}

// Carries a run on, and checks that the model was scored just as often as its `calls` went up.
pub fn Model.carry_on(self, run: Drawn, tolerance: F64 = 0.01, max_calls: Size? = none) -> Drawn {
  var scored = 0
  further = nested.carry_on(run, numbers, at => {
    scored += 1
    @score(at)
  }, tolerance, max_calls)

  expect scored == further.endings[0].calls - run.endings[0].calls
  further
}

// Saves a run and reads it back, and checks that nothing changed.
pub fn reloaded(run: Drawn) -> Drawn {
  back = nested.load(nested.save(run), numbers)
  expect_same(back, run)
  back
}

pub fn expect_same(one: Drawn, other: Drawn) {
  expect one.endings == other.endings
  expect one == other
  expect float_bits(one) == float_bits(other)
  expect nested.save(one) == nested.save(other)
}

// `==` can't tell 0 from -0.
fn float_bits(run: Drawn) -> List<u64> {
  var floats: List<F64> = [run.log_evidence, run.error]
  for draw in run.draws {
    floats.extend([draw.score, draw.threshold else 1.0, draw.weight])
  }

  for layer in run.layers { floats.extend([layer.score, layer.log_volume, layer.weight]) }
  for ending in run.endings { floats.extend([ending.best, ending.remaining]) }
  floats.map(number => number.bits())
}

pub fn evidence(run: Drawn) -> Text { "{run.log_evidence.to_fixed(2)} ± {run.error.to_fixed(2)}" }
