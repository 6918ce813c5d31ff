// Runs whose first points all tie, which can't tell a flat model from a floor around a small peak.
import nested { Unfinished }
import ./models { boxed, fixed }

test "a run that only saw the floor around a small box isn't compared" {
  run = boxed(seed: 2)
  expect run.endings[0].calls == 500 and run.log_evidence == -1e30
  expect run.draws.size == 500 and run.draws.all(draw => draw.score == -1e30)
  expect nested.compare(run, fixed()) fails Unfinished { .. }
  expect nested.compare(fixed(), run) fails Unfinished { .. }
}
