# nested
A Stet package that estimates how well a whole model explains data, by nested sampling. You supply a mapping from uniform numbers to parameters (the prior) and a function that scores their fit (the log likelihood). You get back the evidence, which is the fit averaged over the prior, with its error, weighted parameter draws, and the reason that the run stopped.

Add it with `stet add PATH/TO/THIS/FOLDER science/nested`. This program asks whether a coin that gave 30 heads and 10 tails is bent.

```stet
import science/nested { Settings }

fn log_likelihood(heads: F64) -> F64 { 30.0 * heads.ln() + 10.0 * (1.0 - heads).ln() }

fn main() {
  // A bent coin has any chance of heads from 0 to 1. A fair one has nothing to fit.
  bent = nested.sample(Settings { dimensions: 1, seed: 1 }, uniforms => uniforms[0], log_likelihood)
  fair = nested.sample(Settings { dimensions: 0, seed: 2 }, _ => 0.5, log_likelihood)
  Console.print("bent: {bent}")

  odds = nested.compare(bent, fair).log_bayes_factor.exp()
  Console.print("odds of {odds.to_fixed(0)} to 1, heads {bent.mean(heads => heads).to_fixed(2)}")
}
```
```
bent: log evidence -24.31 ± 0.05, converged
odds of 30 to 1, heads 0.74
```

demo/main.stet is a longer example, with records as parameters and merged runs. Run it with `stet run demo/main.stet`.

## Calls
| Call | What it does |
|-|-|
| `sample(settings, prior, score)` | Makes a `Run`. The parameters can be of any type. |
| `merge(runs)` | Pools runs of one model into a `Run` with a smaller error. Of several saves of one run, it uses the latest (see below). It refuses any other seed that comes twice, and runs with different dimensions. It can't tell that runs with different seeds are of different models. |
| `merge_each(sources, read_run)` | Gives the same as `merge(sources.map(read_run))`, but only needs memory for about the runs that it uses. The sources can be of any type, such as file names. |
| `compare(first, second)` | Returns the `log_bayes_factor` and its `error`. It fails with `Unfinished` unless each side got to the top (see below). The error supposes that the two sides have different seeds. |
| `save(run)` | Turns a run or a merge into one line of text. |
| `load(text, prior)` | Reads it back, the same to the last bit, without scoring the model. |
| `carry_on(run, prior, score, tolerance, max_calls)` | Returns the run that `sample` would have made with that `tolerance` and `max_calls`, and repeats no call of `score`. Leave `max_calls` out for no limit. |
| `run.log_evidence`, `run.error` | The natural log of the evidence, and its standard deviation. |
| `run.draws` | Every point from worst to best, with its `parameters`, `score`, `weight`, and the `threshold` that it had to beat. |
| `run.mean(quantity)`, `run.effective_draws()` | A posterior mean, and how many equal draws the weighted ones are worth. |
| `run.layers` | The draws grouped by score, with the population and the volume at each. |
| `run.is_converged()`, `run.endings` | Whether every run in it converged, and each one's `stop`, `best` score, `remaining`, `calls` and `settings`. |

`prior` gets numbers that are strictly between 0 and 1. `score` may return `nested.impossible` (negative infinity) to rule parameters out, but NaN or positive infinity fails the run with `BadScore`. Both must give the same answer for the same input. Either may fail, and that failure ends the run.

| Setting | Default | Meaning |
|-|-|-|
| `dimensions` | | How many uniform numbers `prior` takes. |
| `seed` | | The same seed repeats a run. |
| `population` | 500 | How many points are live, at least 2. Four times as many halve the error. The error is only promised for 10 or more: with fewer, a run can state one that's far too small. |
| `tolerance` | 0.01 | The remaining evidence that's small enough, as a multiple of the evidence so far. It's above 0. |
| `sweeps` | 3, or enough for 48 moves | How far each replacement walks, at least 1. A sweep is two slice moves for each dimension. |
| `max_calls` | no limit | The most times that `score` is called, at least `population`. |

A setting outside its range is a mistake in the calling program, which won't compile or else panics.

## Why a run stops
| `stop` | Meaning |
|-|-|
| `:converged` | The best live fit, over all the volume that's left, would add less than `tolerance`. |
| `:plateau` | All the live points tie, after some have retired or with 0 dimensions. The evidence is right if that's the top. But it may still be a flat floor around a small peak, and `compare` can't tell, so if in doubt use a larger population. |
| `:flat_start` | There's at least one dimension, and all the first points tied at a score that isn't impossible. They may all have missed a small region that fits better, so use a larger population. If the score really ignores the parameters, use `dimensions: 0`. |
| `:no_fit` | All the first points were impossible. The log evidence is negative infinity, and every weight is 0. |
| `:stuck` | A search couldn't leave its starting point, or all the live points have the very same uniform number in some dimension. Both happen when a peak is narrower than an F64 can resolve, or too far out in the prior's tail. |
| `:out_of_calls` | It reached `max_calls`. |

At any stop, the points that are still live are added to the evidence and the draws.

A run never converges or reaches a plateau while all its live points have the very same uniform number in some dimension. It stops as stuck, whatever its `tolerance`. That may not catch every peak that's too narrow, so one may still pass for a flat top or converge on a wrong evidence.

A mapping reaches much further into a tail near 0 than near 1, because F64s are much closer together there. For an exponential prior, `-ln(1 - u)` never gets past 36.7, so data at 50 leave the run stuck. Written as `-ln(u)`, the same prior gives the right evidence.

A run has finished if it converged or reached a plateau, and `compare` needs one that has on each side. A flat start hasn't, and counts as a run that was cut short. A merge may also hold runs that haven't finished. If one of those got higher than every finished run, the merge is refused, unless the highest finished run converged and the evidence above its best score is estimated at less than its `tolerance`. So a run that was cut short just after it reached a hidden peak can pass, and the evidence then leaves that peak out. Nothing can tell its best point from a lucky one.

The error covers the randomness in how the volume shrinks. It can't cover a peak that no point found, a run that was cut short, or walks too short to forget where they began. For a model with thin curved ridges or several peaks, see whether the answer holds with more `sweeps` and a larger `population`. With four thin curved ridges in 8 dimensions, runs at the default `sweeps` scattered 2.5 times as far as their errors said, and 1.4 times with `sweeps: 30`.

## A long run in pieces
This program saves its run after every 100,000 calls. If it's killed, run it again, and it goes on from the last save.

```stet
import io
import science/nested { Run, Settings }

const file = "run.txt"
const piece = 100_000

data OtherModel {}

// The file says how many numbers there are, so the mapping checks that.
fn prior(uniforms: [F64]) -> List<F64> {
  if uniforms.size != 5 { fail OtherModel {} }
  uniforms.map(u => 20.0 * u - 10.0)
}

fn score(parameters: List<F64>) -> F64 { parameters.sum(x => -0.5 * x * x) }

fn saved_or_new() -> Run<List<F64>> {
  if io.exists(file) { return nested.load(io.read_text(file), prior) }
  nested.sample(Settings { dimensions: 5, seed: 1, max_calls: piece }, prior, score)
}

fn main() {
  var run = saved_or_new()
  loop {
    io.save(file, nested.save(run))
    ending = run.endings[0]
    if ending.stop != :out_of_calls { break }
    run = nested.carry_on(run, prior, score, ending.settings.tolerance, ending.calls + piece)
  }

  Console.print("{run}")
}
```
```
log evidence -10.43 ± 0.13, converged
```

`max_calls` and `calls` count from the run's very beginning. A run that converged goes further if a tighter `tolerance` calls for it. A plateau, a flat start, a run with no fit and a stuck one come back with the new settings, and nothing is scored. You still have the old run afterward.

If your jobs save to a new file after every piece, read them all back and merge the lot. This program is demo/folder.stet.

```stet
import file_trees
import io
import science/nested { Run }

// This has to be the mapping that the jobs used.
fn prior(uniforms: [F64]) -> List<F64> { copy uniforms }

data BadSave { file: Text, reason: Text }

BadSave is Shown {
  fn text(self) -> Text { "{@file}: {@reason}" }
}

fn read_save(file: Path) -> Run<List<F64>> {
  text = io.read_text(file)
  nested.load(text, prior) catch e { fail BadSave { file: "{file}", reason: "{e}" } }
}

pub fn merge_folder(folder: Path) -> Run<List<F64>> {
  // A job that's saving, or was killed while it saved, has a hidden file there that isn't a save.
  names = io.list_names(folder).filter(name => not file_trees.is_unfinished(name))
  nested.merge_each(names, name => read_save("{folder}/{name}"))
}

fn main() {
  merged = merge_folder("saves")
  Console.print("{merged}, from {merged.draws.size} draws")
}
```

- It passes over the unfinished files that `io.save` leaves, so it can run while jobs are saving or after they've been killed. Any other file that it can't read back fails the merge, and the failure names it.
- `merge_each` reads one file at a time, and lets go of a save once it has a later one. So it needs memory for about the saves that it uses, however many earlier ones there are. The rest of this list holds for both it and `merge`.
- When several runs have one seed, the merge uses the latest and passes over the others. They may be fresh or read back, and in any order.
- The latest is the one that has made the most calls, whatever its reason for stopping. Between those with equal calls it's the one with the tightest `tolerance`, and then the first in the list. So if you carry on a run that converged and it runs out of calls, that's the one that's used, and `compare` may refuse the merge.
- The result is exactly the merge that you'd get by taking the others out of the list yourself, with its endings in that order. If only one run is left, it can be carried on.
- This is for single runs, and a merge of one run counts as that run. A seed that comes twice is refused with `:same_seed` if it's inside a merge of two or more runs.
- A run is only passed over if the latest has all its points, as it does those of its earlier saves. If you use a seed again with another `population`, `sweeps` or model, it usually doesn't, and the list is refused with `:same_seed`.
- An empty list is refused, and so are runs with different dimensions, even if they have one seed.

**Nothing can tell that `prior` or `score` has changed in between.** The text holds uniform numbers and scores, and nothing of the model. If you change either, `load` and `carry_on` give a run that mixes two models, and its evidence is wrong. `prior` gets as many numbers as the text says, so have it check that, as above, if the text might be another model's.

`load` fails if `prior` does, or with a `LoadError`. `carry_on` fails as `sample` does, or with the first `CarryOnError` that applies, before anything is scored.

| `LoadError` | Meaning |
|-|-|
| `:not_a_run` | The text doesn't begin as a saved run does. |
| `:unknown_version(n)` | It names a version of the format other than 1. |
| `:damaged` | It has been cut short or changed. A line break at its end does no harm. |
| `:inconsistent` | Its checksum is right, but what it holds isn't a run. That includes an old save of a run that finished or went on once its live points shared a uniform number. |

| `CarryOnError` | Meaning |
|-|-|
| `:merged` | It's a merge of two or more runs. Carry each on, and merge them again. |
| `:looser_tolerance(own)` | `tolerance` is above the run's own. |
| `:too_few_calls(made)` | `max_calls` is below the calls that have been made. |

A run keeps each draw's uniform numbers and score for this. That's 8 bytes a number in memory and 11 in the text, so 39,834 draws in 30 dimensions are saved in 13 MB.

## What's proved
These hold for any settings, and for a model that may answer anything or fail (proved.stet). They're about calls that return or fail, so they don't say that a run ends or never panics.

The proofs cover the bookkeeping: which points are kept, how they're counted, and why a run stops or is refused. That the evidence, its error, the weights and the estimates of what remains come out right is only tested.

**In a run or a merge,** even one that was carried on, or read from a text made by hand
- Every score is a number or `impossible`.
- Retired scores never decrease, and each draw beats its threshold.
- The layers cover the draws. There's one for each different score, and its `count` is the number of draws with that score, so a tie is never split.
- A layer's `population` is the number of draws that were live at its score: those whose threshold is below it, and whose own score isn't.

**In `sample`**

The proofs of `sample` and `carry_on` are in core/run.stet, and see the model as one function from uniform numbers to a score. It's only tested that nested.stet passes your call on unchanged, that this function is your `prior` and then your `score`, and that core/budget.stet, which counts the calls, is the only place that scores the model.
- There's one draw for each point that it made, with that point's score and the threshold that was in force. That the draw has the point's parameters is only tested.
- The population is full at every layer, until too few points are left to fill it. From there it's the number that are left.
- However a run stops, `best` is the best score among its draws, and `remaining` is worked out from `best` and the draws that had retired.
- The reason for stopping is true.

  | `stop` | What's proved |
  |-|-|
  | `:converged` | The population was full, a point that fits had retired, and `remaining` is below `tolerance`. The live points don't all share a uniform number in any dimension. A run never goes on once its full population's estimate is below that. |
  | `:plateau` | A full population tied, at a score that isn't impossible, and `remaining` isn't below `tolerance`. Some points had retired, or there are 0 dimensions. The live points don't all share a uniform number in any dimension. |
  | `:flat_start` | There's at least one dimension, the draws are just the first population, and they tie at a score that isn't impossible. Every run whose first points tie like that, with at least one dimension, gives this reason. |
  | `:no_fit` | The draws are just the first population, and all are impossible. |
  | `:stuck` | A search came back with nothing, or a full population shared a uniform number in some dimension. That a search only does so when its walk couldn't move is only tested. |
  | `:out_of_calls` | `calls` is `max_calls`, and the population wasn't full. |
- `calls` is the number of times that the model was scored, and even a run that fails has kept to `max_calls`. The uniform numbers that are scored are strictly between 0 and 1.
- A run fails if the model fails or gives a score of NaN or positive infinity, and for no other reason.

**In `carry_on`**
- The new run's populations, `best`, `remaining` and reason for stopping are true of its draws, as for `sample`. A run that was already stuck makes no search, so for it the cause is a shared number if replaying its points finds one, and otherwise a search. That it keeps the old run's draws, and is the run that one go would make, is only tested.
- A merge, a looser `tolerance` and too few `max_calls` are refused, in that order, and nothing is scored. Otherwise it fails just if the model fails or gives a bad score.
- The new run has the old settings, with the given `tolerance` and `max_calls`.
- Its `calls` are the old run's plus the times that the model was scored, and even if it fails they have kept to `max_calls`.
- A plateau, a flat start, a run with no fit and a stuck one keep their reason, and nothing is scored.

**In `load`**
- No text makes it panic, unless your `prior` does. That leaves out running out of memory.
- What it returns never has a seed twice, runs with different dimensions, or a run that finished with its live points sharing a uniform number. That it's the run that was saved, and that damaged text is refused, is only tested.

**In `merge`**
- A merge uses each seed's latest single run, by the rule above. It never passes over a merge of two or more runs, or any run in a list with no seed twice.
- Adding a single run with another single run's seed, and fewer calls, never changes which runs are picked. But the list is refused if the added run has a point that the latest lacks. That a real earlier save never has one is only tested.
- It has the very same draws as the runs that it uses, apart from their weights, and keeps their endings in order. At each score, its population is the sum of theirs.
- It never has a seed twice, and never succeeds if any of the runs that it's given differ in dimensions.
- It only passes over a run if one that it uses has each of that run's points, with the same uniform numbers and score. That the points which a run keeps are those of its draws is only tested.
- It refuses a list only if it's empty, the dimensions differ, a seed that's inside a merge of two or more comes twice, or a seed's latest run doesn't begin with the points of its others. Which error it gives is only tested.
- `is_converged` is true just when every run in it converged.

**In `compare`**
- It succeeds just when each side passes the rule in "Why a run stops". So runs that all finished are never refused, and a plateau doesn't count as the top if any draw in the merge beats it. That doesn't show that a run found the real top: one that missed a peak can pass.
- It never accepts a side that has parameters to fit and whose draws all have one score. One draw with a lower score, even an impossible one, can be enough to let a flat floor pass.
- A refusal never gives `:converged` or `:plateau` as its reason, and `log_bayes_factor` is the first log evidence less the second.

The ranges of the settings are checked at run time, wherever the compiler can't prove that a caller keeps to them.

## What's only tested
- All the float arithmetic: how a layer's count and population become a volume, and then the evidence, the error, the weights and the estimate of what remains. So is that none of them is NaN. tests/plain_run.tests works each out again for runs with every kind of stop, with a plain list. test/calibration.stet runs eight models with known evidence 100 times each, and checks for bias and that the errors match the scatter.
- That each draw's score is the very one that `score` gave for its parameters, however low, and that `BadScore` says where the score was.
- That slice sampling spreads its points evenly, that `sweeps` sets the length of a walk, and that runs end.
- That a run gets stuck on a peak that's out of reach, and not on one that's just within it. tests/unreachable.tests tries tails and needles of both kinds.
- That a seed repeats its run, and that runs with different seeds share no points.
- That a run in pieces is the run that one go makes, and that a saved run reads back exactly. tests/carry_on.tests compares them to the bit, for generated models, limits and tolerances.
- That a merge of a folder is, to the bit, the merge of its latest saves, and that adding earlier ones changes nothing. tests/later_saves.tests compares generated folders with a pick by hand.
- That `merge_each` gives the same merge or refusal as `merge`, and so loses no point. tests/later_saves.tests compares them on generated folders, and on every short list of some awkward runs. test/folder_memory.stet checks its memory.
- That the program which merges a folder gives the merge of its real saves. demo/folder.tests runs it while jobs save and are killed, on a simulated disk.
- That text is refused if it's cut short or has a character changed, and with which reason.
- That no text makes `carry_on` panic. It rebuilds the population from the run's points, and checks on every call that they lead to the run's ending. tests/forged.tests carries on texts that were edited under a right checksum.
- `mean`, `effective_draws`, a comparison's error, that a refusal's reason is the highest run's, and the messages.
- Size. test/size.stet runs a population of 100,000, models of 30 and 40 dimensions and a merge of 1,000 runs, and saves each and reads it back. It also merges a folder of 11,000 saves.
