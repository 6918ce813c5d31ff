// Counts the times that a model is scored, holds them to a limit, and checks each answer.
//
// It also keeps the scores that have been paid for since the last point was made. A search that was
// cut short is finished by making it again from its start, and gets those scores back for free.
import ./tally { Score }

// It can't be copied, since the calls that were charged to a copy would go uncounted.
pub unique type Budget {
  pub readonly max_calls: Size?,
  pub readonly calls: Int,
  // The scores that have been paid for toward the next point, in order.
  pub readonly paid: List<Score>,
  // How many of them the search has had.
  pub readonly used: Size,
}
  claim @max_calls is not some(most) or @calls <= most
  claim @used <= @paid.size

pub data OutOfCalls {}

// The scoring function gave NaN or positive infinity, for what these uniform numbers map to.
pub data BadScore { uniforms: List<F64>, score: F64 }

BadScore is Shown {
  fn text(self) -> Text { "the score for the uniform numbers {@uniforms} is {@score}" }
}

// `calls` have been made already, and the last of them gave the scores in `paid`.
pub fn Budget.new(max_calls: Size?, calls: Int = 0, take paid: List<Score> = []) -> Budget {
  proved require max_calls is not some(most) or calls <= most

  Budget { max_calls, calls, paid, used: 0 }
}

// Forgets the scores that were paid for, once they've led to a point.
pub fn Budget.start_next_point(edit self) {
  @used = 0
  @paid.clear()
}

pub fn Budget.score<E>(edit self, position: [F64], score_at: fn([F64]) -> F64 fails E) -> Score
    fails E | BadScore | OutOfCalls {
  // A prior may send 0 or 1 to infinity, so the model never sees them.
  proved require every number in position { 0.0 < number < 1.0 }

  spec is_new = old @used == old @paid.size

  claim (fails OutOfCalls) == (is_new and old @calls == @max_calls)
  claim @calls == old @calls + Int(is_new and old @calls != @max_calls)
  claim @is_charged_since(old self) except [score_at]
  claim (succeeds or fails OutOfCalls(_)) == scores_were_good() except [score_at]
  claim if succeeds and is_new {
    any ask_model returned score { identical(score, F64(result)) }
  } except [score_at]

  // Each score is kept, and one that was paid for comes back in its turn.
  claim if succeeds {
    @used == old @used + 1 and identical(result, @paid[old @used])
  }

  claim identical(@paid, if succeeds and is_new { old @paid + [result] } else { old @paid })

  if @used < @paid.size {
    @used += 1
    return @paid[@used - 1]
  }

  if @calls == @max_calls { fail OutOfCalls {} }
  @calls += 1
  answer = ask_model(position, score_at)
  score = Score.of(answer) else fail BadScore { uniforms: position, score: answer }
  @paid.push(score)
  @used += 1
  score
}

// A claim can't count a closure's calls, so the model is only called through this.
fn ask_model<E>(position: [F64], score_at: fn([F64]) -> F64 fails E) -> F64 fails E {
  score_at(position)
}

pub spec fn model_calls() -> Int { ask_model.calls.size }

// Each call of the model has been counted once, and the limit is the same.
pub spec fn Budget.is_charged_since(self, before: Budget) -> Bool {
  @calls == before.calls + model_calls()
    and @calls >= before.calls
    and @max_calls == before.max_calls
}

// The model hasn't failed, or answered with NaN or positive infinity.
pub spec fn scores_were_good() -> Bool {
  ask_model never failed and every ask_model returned score { score < F64.infinity() }
}
