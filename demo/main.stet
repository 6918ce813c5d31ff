// Is a cart's speed steady, or is it speeding up? The second explanation can only fit better, since
// it includes the first, but the evidence charges it for its extra freedom.
import math { tau }
import nested { Run, Settings }

data Reading { seconds: F64, meters: F64 }
data Motion { speed: F64, acceleration: F64 = 0.0 }

const noise = 0.5  // The standard deviation of a reading, in meters.

const readings = [
  Reading { seconds: 1.0, meters: 2.3 },
  Reading { seconds: 2.0, meters: 3.6 },
  Reading { seconds: 3.0, meters: 6.2 },
  Reading { seconds: 4.0, meters: 7.5 },
  Reading { seconds: 5.0, meters: 10.4 },
  Reading { seconds: 6.0, meters: 12.3 },
]

// The speed is anywhere from 0 to 5, and the acceleration from 0 to 2.
fn steady(uniforms: [F64]) -> Motion { Motion { speed: 5.0 * uniforms[0] } }

fn speeding_up(uniforms: [F64]) -> Motion {
  Motion { speed: 5.0 * uniforms[0], acceleration: 2.0 * uniforms[1] }
}

fn log_likelihood(motion: Motion) -> F64 {
  readings.sum(Reading { seconds, meters } => {
    expected = motion.speed * seconds + 0.5 * motion.acceleration * seconds * seconds
    -0.5 * ((meters - expected) / noise).powi(2) - (noise * tau.sqrt()).ln()
  })
}

fn fit(dimensions: Size, seed: Int, prior: fn([F64]) -> Motion) -> Run<Motion> {
  nested.sample(Settings { dimensions, seed }, prior, log_likelihood)
}

fn main() {
  simple = nested.merge([fit(1, seed: 1, steady), fit(1, seed: 2, steady)])
  flexible = nested.merge([fit(2, seed: 3, speeding_up), fit(2, seed: 4, speeding_up)])
  Console.print("Steady:      {simple}")
  Console.print("Speeding up: {flexible}")

  comparison = nested.compare(simple, flexible)
  odds = comparison.log_bayes_factor.exp()
  Console.print("The odds on a steady speed are {odds.to_fixed(0)} to 1.")

  speed = simple.mean(motion => motion.speed)
  spread = simple.mean(motion => (motion.speed - speed).powi(2)).sqrt()
  Console.print("That speed is {speed.to_fixed(2)} ± {spread.to_fixed(2)} m/s.")
}
