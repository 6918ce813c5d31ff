// Counts the times that a model is scored, holds them to a limit, and checks each answer.
import ./tally { Score }

// It can't be copied, since the calls that were charged to a copy would go uncounted.
pub unique type Budget { pub readonly max_calls: Size?, pub readonly calls: Int }
  claim @max_calls is not some(most) or @calls <= most

pub data OutOfCalls {}

// The scoring function gave NaN or positive infinity, for what these uniform numbers map to.
pub data BadScore { uniforms: List<F64>, score: F64 }

BadScore is Shown {
  fn text(self) -> Text { "the score for the uniform numbers {@uniforms} is {@score}" }
}

pub fn Budget.new(max_calls: Size?) -> Budget { Budget { max_calls, calls: 0 } }

pub fn Budget.score<E>(edit self, position: [F64], score_at: fn([F64]) -> F64 fails E) -> Score
    fails E | BadScore | OutOfCalls {
  // A prior may send 0 or 1 to infinity, so the model never sees them.
  proved require every number in position { 0.0 < number < 1.0 }

  claim (fails OutOfCalls) == (old @calls == @max_calls)
  claim @calls == old @calls + Int(old @calls != @max_calls)
  claim @is_charged_since(old self) except [score_at]
  claim (succeeds or fails OutOfCalls(_)) == scores_were_good() except [score_at]
  claim if succeeds {
    any ask_model returned score { identical(score, F64(result)) }
  } except [score_at]

  if @calls == @max_calls { fail OutOfCalls {} }
  @calls += 1
  score = ask_model(position, score_at)
  Score.of(score) else fail BadScore { uniforms: position, score }
}

// A claim can't count a closure's calls, so the model is only called through this.
fn ask_model<E>(position: [F64], score_at: fn([F64]) -> F64 fails E) -> F64 fails E {
  score_at(position)
}

pub spec fn model_calls() -> Int { ask_model.calls.size }

// Each call of the model has been counted once, and the limit is the same.
pub spec fn Budget.is_charged_since(self, before: Budget) -> Bool {
  @calls == before.calls + model_calls() and @max_calls == before.max_calls
}

// The model hasn't failed, or answered with NaN or positive infinity.
pub spec fn scores_were_good() -> Bool {
  ask_model never failed and every ask_model returned score { score < F64.infinity() }
}
