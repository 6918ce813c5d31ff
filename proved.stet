// This file is only here for the proofs, and the package's users can't import it.
//
// A function that takes a closure is only proved for the closures that it's given. The model here
// may answer anything, fail, or change its mind, so the claims can't rest on how some model
// behaves.
import ./nested { Comparison, Run, Settings }

pub data Parameters { numbers: List<F64> }
pub data ModelFailed {}

pub port Model {
  prior(uniforms: [F64]) -> Parameters fails ModelFailed
  score(parameters: Parameters) -> F64 fails ModelFailed
}

pub fn sample(settings: Settings) -> Run<Parameters> {
  nested.sample(settings, uniforms => Model.prior(uniforms), parameters => Model.score(parameters))
}

pub fn merge(runs: [Run<Parameters>]) -> Run<Parameters> { nested.merge(runs) }

pub fn compare(first: Run<Parameters>, second: Run<Parameters>) -> Comparison {
  nested.compare(first, second)
}
