// This file is only here for the proofs, and the package's users can't import it.
//
// A function that takes a closure is only proved for the closures that it's given. The model here
// may answer anything, fail, or change its mind, so the claims can't rest on how some model
// behaves.
import ./nested { Comparison, Run, Settings }

pub data Parameters { numbers: List<F64> }
pub data ModelFailed {}

pub port Model {
  prior(uniforms: [F64]) -> Parameters fails ModelFailed
  score(parameters: Parameters) -> F64 fails ModelFailed
}

pub fn sample(settings: Settings) -> Run<Parameters> {
  nested.sample(settings, uniforms => Model.prior(uniforms), parameters => Model.score(parameters))
}

pub fn carry_on(run: Run<Parameters>, tolerance: F64, max_calls: Size?) -> Run<Parameters> {
  require tolerance > 0.0

  nested.carry_on(
    run,
    uniforms => Model.prior(uniforms),
    parameters => Model.score(parameters),
    tolerance,
    max_calls,
  )
}

pub fn save(run: Run<Parameters>) -> Text { nested.save(run) }

pub fn load(text: Str) -> Run<Parameters> {
  claim never panics

  nested.load(text, uniforms => Model.prior(uniforms))
}

pub fn merge(runs: [Run<Parameters>]) -> Run<Parameters> { nested.merge(runs) }

pub fn compare(first: Run<Parameters>, second: Run<Parameters>) -> Comparison {
  nested.compare(first, second)
}

// No program can make a run with settings outside the ranges that the README gives.
pub proof fn settings_are_in_range(settings: Settings) {
  claim settings.population >= 2 and 0.0 < settings.tolerance < F64.infinity()
  claim settings.sweeps is not some(sweeps) or sweeps >= 1
  claim settings.max_calls is not some(most) or most >= settings.population
}
