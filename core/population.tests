import ./layers

fn Population.add_score(edit self, score: Score) {
  @add(Point { position: [], score, threshold: @threshold })
}

fn with_scores(scores: [F64]) -> Population {
  var population = Population.new()
  for score in scores { population.add_score(score) }
  population
}

test "all the worst points retire together" {
  var population = with_scores([2.0, 1.0, 3.0, 1.0, 1.0])
  population.retire_worst()
  expect population.retired.map(point => point.score) == [1.0, 1.0, 1.0]
  expect population.threshold == 1.0
  expect population.tally.log_volume.is_near(-(1.0 / 5.0 + 1.0 / 4.0 + 1.0 / 3.0), 1e-15)
}

test "the two zeros tie" {
  var population = with_scores([0.0, 1.0, -0.0])
  population.retire_worst()
  expect population.retired.size == 2
}

test "a population is level when its live points all tie" {
  var population = with_scores([impossible, 2.0, 2.0])
  expect not population.is_level()
  population.retire_worst()
  expect population.is_level()
  expect with_scores([impossible, impossible]).is_level()
}

test "the remaining evidence supposes that all that's left fits as well as the best point" {
  var population = with_scores([0.0, 3.0, 1.0, 2.0])
  expect population.remaining() == F64.infinity()
  population.retire_worst()
  left = (-0.25).exp()
  expect population.remaining().is_near(3.0.exp() * left / (1.0 - left), 1e-12)
}

// With so few scores, ties are common.
type Rise = Int where 1 <= it <= 3
type Step = add(Rise) | retire

test "a population agrees with a plain list, and its thresholds give back its sizes" (
  steps: List<Step>,
) {
  var population = with_scores([1.0]), live: List<F64> = [1.0], floor = 0.0
  var expected = List<(F64, Int, Int)>()
  for step in steps {
    match step {
      :add(rise) => {
        population.add_score(floor + F64(rise))
        live.push(floor + F64(rise))
      }
      :retire => if not population.is_level() {
        population.retire_worst()
        floor = retire_from(edit live, edit expected)
      }
    }

    expect population.live().map(point => F64(point.score)).sorted() == live.sorted()
  }

  population.retire_all()
  while not live.is_empty() { _ = retire_from(edit live, edit expected) }

  points = population.retired
  weighing = layers.weigh(points.map(point => point.score), points.map(point => point.threshold))
  expect weighing.layers.map(layer => (F64(layer.score), layer.count, layer.population)) == expected
  expect weighing.log_evidence == population.tally.log_evidence()
}

// Removes the worst scores, notes their layer, and returns their score.
fn retire_from(edit live: List<F64>, edit expected: List<(F64, Int, Int)>) -> F64 {
  worst = live.sorted()[0]
  expected.push((worst, live.count(score => score == worst), live.size))
  live.retain(score => score != worst)
  worst
}
