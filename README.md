# nested
This Stet package tells you which of two models explains your data better, while allowing for how much freedom each one has. A model with more parameters can nearly always fit more closely, so comparing best fits isn't fair. The package estimates each model's *evidence* instead, which is its fit averaged over all the values that its parameters might have. It also gives you weighted draws of those parameters.

It works by nested sampling. It keeps a population of random *live points*, and again and again it retires the worst one and searches for a better one to replace it. The retired points add up to the evidence.

Start with [Comparing two models](#comparing-two-models). Before you rely on an answer, read [What can go wrong](#what-can-go-wrong) and [What's proved and what's only tested](#whats-proved-and-whats-only-tested).

## Comparing two models
Make a project, and add this package to it.

```sh
stet new study tool empty
cd study
stet add PATH/TO/THIS/FOLDER science/nested
```

You describe a model with two functions.
- The **prior** maps uniform random numbers, each strictly between 0 and 1, to the model's parameters. Those can be of any type.
- The **score** says how well some parameters fit the data, as the natural log of their likelihood.

Then you call `sample` once for each model, with different seeds, and give the two runs to `compare`. This program asks whether a coin that gave 30 heads and 10 tails is bent. Save it as src/main.stet.

```stet
import science/nested { Settings }

fn log_likelihood(heads: F64) -> F64 { 30.0 * heads.ln() + 10.0 * (1.0 - heads).ln() }

fn main() {
  // A bent coin has any chance of heads from 0 to 1. A fair one has nothing to fit.
  bent = nested.sample(Settings { dimensions: 1, seed: 1 }, uniforms => uniforms[0], log_likelihood)
  fair = nested.sample(Settings { dimensions: 0, seed: 2 }, _ => 0.5, log_likelihood)
  Console.print("bent: {bent}")

  odds = nested.compare(bent, fair).log_bayes_factor.exp()
  Console.print("odds of {odds.to_fixed(0)} to 1, heads {bent.mean(heads => heads).to_fixed(2)}")
}
```
```console
$ stet run
bent: log evidence -24.31 ± 0.05, converged
odds of 30 to 1, heads 0.74
```

The first line gives the natural log of the bent coin's evidence, its error, and the reason that the run stopped. The second says that the data favor a bent coin by 30 to 1, and that its chance of heads is about 0.74. A `log_bayes_factor` above 0 favors the first model, and one below 0 favors the second.

demo/main.stet is a longer example, with records as parameters and merged runs. Run it from this package's folder with `stet run demo/main.stet`.

## Calls
| Call | What it does |
|-|-|
| `sample(settings, prior, score)` | It runs a model, and returns a `Run`. |
| `compare(first, second)` | It returns the `log_bayes_factor` of two runs, and its `error`. The error supposes that they have different seeds. |
| `merge(runs)` | It pools runs of one model into a `Run` with a smaller error. |
| `merge_each(sources, read_run)` | It gives the same as `merge(sources.map(read_run))`, but only needs memory for about the runs that it uses. The sources can be of any type, such as file names. |
| `save(run)` | It turns a run or a merge into one line of text. |
| `load(text, prior)` | It reads that text back, the same to the last bit, without scoring the model. |
| `carry_on(run, prior, score, tolerance, max_calls)` | It returns the run that `sample` would have made with that `tolerance` and `max_calls`, and repeats no call of `score`. |

| Part of a run | What it is |
|-|-|
| `run.log_evidence`, `run.error` | These are the natural log of the evidence, and its standard deviation. |
| `run.draws` | These are all the points from worst to best. Each has its `parameters`, `score`, `weight`, and the `threshold` that it had to beat. |
| `run.mean(quantity)` | This is the posterior mean of some function of the parameters. |
| `run.effective_draws()` | This is how many equal draws the weighted ones are worth. |
| `run.layers` | These are the draws grouped by score, with the population and the volume at each. |
| `run.is_converged()` | This says whether the run converged, or in a merge whether they all did. |
| `run.endings` | There's one for each run in it, with its `stop`, `best` score, `remaining`, `calls` and `settings`. |

`score` may return `nested.impossible` (negative infinity) to rule parameters out, but NaN or positive infinity fails the run with `BadScore`. Both `prior` and `score` must give the same answer for the same input. Either may fail, and that failure ends the run.

## Settings
| Setting | Default | Meaning |
|-|-|-|
| `dimensions` | | This is how many uniform numbers `prior` takes. It's 0 for a model with nothing to fit. |
| `seed` | | The same seed repeats a run. |
| `population` | 500 | This is how many points are live, and is at least 2. Four times as many halve the error, which is only promised for 10 or more. |
| `tolerance` | 0.01 | A run has converged once the evidence that may remain is less than this multiple of the evidence so far. It's above 0. |
| `sweeps` | 3, or enough for 48 moves | This is how far each search walks, and is at least 1. A sweep is two slice moves for each dimension. |
| `max_calls` | no limit | This is the most times that `score` is called, and is at least `population`. |

A setting outside its range is a mistake in the calling program, which won't compile or else panics.

## Why a run stops
A run estimates the evidence that may remain by supposing that all the volume that's left fits as well as its best live point. Its `remaining` is that estimate, as a multiple of the evidence so far. However it stops, the points that are still live are added to the evidence and the draws.

| `stop` | Meaning |
|-|-|
| `:converged` | `remaining` is below `tolerance`. |
| `:plateau` | All the live points have the same score, though `remaining` isn't below `tolerance`. Some points have retired, or there are 0 dimensions. The evidence is right if that score is the top. |
| `:flat_start` | There's at least one dimension, and all the first points tied at a score that isn't impossible. They may all have missed a small region that fits better, so use a larger population. If the score really ignores the parameters, use `dimensions: 0`. |
| `:no_fit` | All the first points were impossible. The log evidence is negative infinity, and every weight is 0. |
| `:stuck` | A search couldn't leave its starting point, or all the live points have the very same uniform number in some dimension. Both happen when a peak is narrower than an F64 can resolve, or too far out in the prior's tail. |
| `:out_of_calls` | The run reached `max_calls`. |

`:stuck` has one message for both its causes, which is "stopped because a search for a better point couldn't move". A run whose live points share a number is stuck whatever its `tolerance`, and never converges or reaches a plateau.

## When `compare` refuses
A run has *finished* if it converged or reached a plateau. Any other run, even a flat start, counts as *cut short*, and may have missed nearly all the evidence. So `compare` fails with `Unfinished` unless each side has a run that finished.

A merge may also hold runs that were cut short. If one of those got higher than every finished run, the merge is refused, unless the highest finished run converged and the evidence above its best score is estimated at less than its `tolerance`. A refusal gives the reason of the run that got highest.

## What can go wrong
The stated error covers the randomness in how the volume shrinks. It doesn't cover the cases below, and in these a run can finish and be compared with a wrong evidence.

- **A run can miss a small peak, and still converge.** On a model with a narrow spike, 6 of 12 seeds converged near 0 ± 0.13, where the log evidence is 4.62. The merge of all twelve gave 4.48 ± 0.09. So try several seeds, or a larger `population`.
- **A plateau may only be a floor around a small peak,** and `compare` can't tell. One model scored -1e30 outside a small box, and was impossible along one edge, which kept it from being a flat start. For 8 of 20 seeds it was accepted at -1e30 ± 0.01, where the log evidence is 0. If in doubt, use a larger `population`.
- **A merge can leave out a peak that a run had only just reached when it was cut short.** Nothing can tell that run's best point from a lucky one, so `compare` may accept the merge. It accepted one at -0.01 ± 0.09, where the log evidence is 4.62.
- **Thin curved ridges or several peaks need longer walks.** With four thin curved ridges in 8 dimensions, runs scattered 2.5 times as far as their errors said, and 1.4 times with `sweeps: 30`. With thinner ridges they scattered 7 times as far, and merging didn't help: 20 runs gave -0.98 ± 0.05, where the log evidence is 0. So see whether your answer holds with more `sweeps` and a larger `population`.
- **A population below 10 can state an error that's far too small.** With a population of 2, one run converged at 2.56 ± 0.02, where the log evidence is 0.
- **A peak can be out of an F64's reach.** The run is usually stuck, but one may still pass for a flat top or converge on a wrong evidence. A prior reaches much further into a tail near 0 than near 1, because F64s are much closer together there. For an exponential prior, `-ln(1 - u)` never gets past 36.7, so data at 50 leave the run stuck. Written as `-ln(u)`, the same prior gives the right evidence.
- **Nothing can tell that two models have been mixed.** A saved run holds uniform numbers and scores, and nothing of the model. If you change `prior` or `score` before you call `load` or `carry_on`, the evidence is wrong. So is that of a merge of different models that have the same dimensions and different seeds.

## A long run in pieces
This program saves its run after every 100,000 calls. If it's killed, run it again, and it goes on from the last save. Save it as src/main.stet.

```stet
import io
import science/nested { Run, Settings }

const file = "run.txt"
const piece = 100_000

data OtherModel {}

// The file says how many numbers there are, so the mapping checks that.
fn prior(uniforms: [F64]) -> List<F64> {
  if uniforms.size != 5 { fail OtherModel {} }
  uniforms.map(u => 20.0 * u - 10.0)
}

fn score(parameters: List<F64>) -> F64 { parameters.sum(x => -0.5 * x * x) }

fn saved_or_new() -> Run<List<F64>> {
  if io.exists(file) { return nested.load(io.read_text(file), prior) }
  nested.sample(Settings { dimensions: 5, seed: 1, max_calls: piece }, prior, score)
}

fn main() {
  var run = saved_or_new()
  loop {
    io.save(file, nested.save(run))
    ending = run.endings[0]
    if ending.stop != :out_of_calls { break }
    run = nested.carry_on(run, prior, score, ending.settings.tolerance, ending.calls + piece)
  }

  Console.print("{run}")
}
```

A Stet program may only use the files that package.stet allows. So add this line to that file, right under `limits src/main.stet`.

```text
  may edit run.txt
```
```console
$ stet run
log evidence -10.43 ± 0.13, converged
```

A run keeps each draw's uniform numbers and score, so that it can be saved. That's 8 bytes a number in memory and 11 in the text, so 39,834 draws in 30 dimensions are saved in 13 MB.

## Reading a run back
`load` gives `prior` as many numbers as the text says. If the text might be another model's, have `prior` check how many there are, as the program above does. `load` fails if `prior` does, or with a `LoadError`.

| `LoadError` | Meaning |
|-|-|
| `:not_a_run` | The text doesn't begin as a saved run does. |
| `:unknown_version(n)` | It names a version of the format other than 1. |
| `:damaged` | It has been cut short or changed. A line break at its end does no harm. |
| `:inconsistent` | Its checksum is right, but what it holds isn't a run. That includes an old save of a run that finished or went on once its live points shared a uniform number. |

## Carrying a run on
`max_calls` and `calls` count from the run's very beginning, and leaving `max_calls` out means no limit. A run that converged goes further if a tighter `tolerance` calls for it. A plateau, a flat start, a run with no fit and a stuck one come back with the new settings, and nothing is scored. You still have the old run afterward.

`carry_on` can fail as `sample` does. Before it scores anything, it also fails with the first of these that applies.

| `CarryOnError` | Meaning |
|-|-|
| `:merged` | It's a merge of two or more runs. Carry each on, and merge them again. |
| `:looser_tolerance(own)` | `tolerance` is above the run's own. |
| `:too_few_calls(made)` | `max_calls` is below the calls that have been made. |

## Merging runs
Runs of one model with different seeds can be merged, whatever their populations, tolerances and reasons for stopping. They may be fresh, read back or merges themselves. The list may also have several saves of one run, in any order. These rules hold for both `merge` and `merge_each`.

- When several single runs have one seed, the merge uses the latest and passes over the others. A merge of one run counts as that run.
- The latest is the one that has made the most calls, whatever its reason for stopping. Between those with equal calls it's the one with the tightest `tolerance`, and then the first in the list. So if you carry on a run that converged, and it runs out of calls or gets stuck, that's the one that's used, and `compare` may refuse the merge.
- The result is exactly the merge that you'd get by taking the others out of the list yourself, with its endings in that order. If only one run is left, it can be carried on.
- A run is only passed over if the latest has all its points, as it does those of its earlier saves. If you use a seed again with another `population`, `sweeps` or model, it usually doesn't, and the list is refused. So when you try a larger population, give it a new seed.

| `MergeError` | Meaning |
|-|-|
| `:no_runs` | The list is empty. |
| `:different_dimensions` | The runs differ in dimensions. That includes any that would have been passed over. |
| `:same_seed(seed)` | A run has a point that its seed's latest lacks, or a seed that comes twice is inside a merge of two or more runs. |

## Saving jobs to a folder
Several jobs can run one model at once, each with its own seed. This job saves to a new file after every piece, and names it by its seed and its calls, as in saves/1-100000.txt. The merge doesn't read anything into the names, so they only have to keep one job from overwriting another's files. Save it as src/main.stet.

```stet
import io
import science/nested { Settings }

const piece = 100_000

fn prior(uniforms: [F64]) -> List<F64> { copy uniforms }

fn score(parameters: List<F64>) -> F64 { parameters.sum(x => -0.5 * ((x - 0.5) / 0.03).powi(2)) }

fn main() -> u8 {
  seed = Env.args().first()?.to_int() else {
    Log.line("give this job a seed of its own, such as 1")
    return 2
  }

  io.make_folders("saves")
  var run = nested.sample(Settings { dimensions: 2, seed, max_calls: piece }, prior, score)
  loop {
    ending = run.endings[0]
    io.save("saves/{seed}-{ending.calls}.txt", nested.save(run))
    if ending.stop != :out_of_calls { break }
    run = nested.carry_on(run, prior, score, ending.settings.tolerance, ending.calls + piece)
  }

  Console.print("seed {seed}: {run}")
  0
}
```

Add this line to package.stet, right under `limits src/main.stet`. Then run the job with two seeds.

```text
  may edit saves
```
```console
$ stet run -- 1
seed 1: log evidence -5.31 ± 0.09, converged
$ stet run -- 2
seed 2: log evidence -5.07 ± 0.09, converged
```

## Merging the folder
This second program reads all those saves back and merges them. Save it in the same project as src/merge/main.stet.

```stet
import file_trees
import io
import science/nested { Run }

// This has to be the mapping that the jobs used.
fn prior(uniforms: [F64]) -> List<F64> { copy uniforms }

data BadSave { file: Text, reason: Text }

BadSave is Shown {
  fn text(self) -> Text { "{@file}: {@reason}" }
}

fn read_save(file: Path) -> Run<List<F64>> {
  text = io.read_text(file)
  nested.load(text, prior) catch e { fail BadSave { file: "{file}", reason: "{e}" } }
}

pub fn merge_folder(folder: Path) -> Run<List<F64>> {
  // A job that's saving, or was killed while it saved, has a hidden file there that isn't a save.
  names = io.list_names(folder).filter(name => not file_trees.is_unfinished(name))
  nested.merge_each(names, name => read_save("{folder}/{name}"))
}

fn main() {
  merged = merge_folder("saves")
  Console.print("{merged}, from {merged.draws.size} draws")
}
```

It needs a block of its own, so add these lines at the end of package.stet.

```text
limits src/merge/main.stet
  may read saves
```
```console
$ stet run src/merge
log evidence -5.19 ± 0.07, 2 of 2 converged, from 10804 draws
```

It passes over the unfinished files that `io.save` leaves, so it can run while jobs are saving or after they've been killed. Any other file that it can't read back fails the merge, and the failure names it. So keep notes and other files out of the folder.

`merge_each` reads one file at a time, and lets go of a save once it has a later one. So it needs memory for about the saves that it uses, however many earlier ones there are.

## What's proved and what's only tested
Stet's compiler can prove that a rule holds for every model and every setting. A test only shows that it held for the cases that were tried. In short, this package's bookkeeping is proved, and its arithmetic and statistics are only tested.

**These are proved.**
- Retired scores never decrease, and each replacement beats the threshold that was in force.
- Points that tie retire together, and the number of points that were live at each score is counted correctly.
- A run only says that it converged when its estimate of the remaining evidence is below your tolerance. Any other reason that a new run gives for stopping is true as well.
- The sampler keeps to `max_calls`, and never passes over a bad score or a failure of your model.
- `merge` never counts a seed twice. It keeps every draw of the runs that it uses, and only passes over a run if a later one has all its points.
- `compare` refuses a side that has no run which finished.
- No text can make `load` crash, unless your `prior` does or memory runs out.

**These are only tested.**
- The evidence, its error, the weights and the estimate of what remains are worked out correctly. Eight models with known evidence are run 100 times each, to check that the answers aren't biased and that the errors match their scatter.
- The searches spread their points evenly, and runs come to an end.
- A saved run reads back exactly, damaged text is refused, and a run in pieces is the run that one go makes.
- `merge_each` gives what `merge` does, and the program above merges a folder correctly while jobs save and are killed.

Neither a proof nor a test can show that a run has found every peak of your model.

The last two sections give the exact limits, for readers who want them.

## The proofs in detail
The proofs hold for any settings, and for a model that may answer anything or fail (proved.stet). They're about calls that return or fail. So they don't say that a run ends, or that it never panics. The ranges of the settings are checked at run time, wherever the compiler can't prove that a caller keeps to them.

### Any run or merge
These hold even for one that was carried on, or read from a text made by hand.
- Every score is a number or `impossible`.
- Retired scores never decrease, and each draw beats its threshold.
- There's one layer for each different score. Its `count` is the number of draws with that score, so a tie is never split.
- A layer's `population` is the number of draws that were live at its score. Those are the ones whose threshold is below it, and whose own score isn't.

### `sample`
The proofs of `sample` and `carry_on` are in core/run/, and see the model as one function from uniform numbers to a score. Three links in that chain are only tested: nested.stet passes your call on unchanged, that one function is your `prior` and then your `score`, and the model is only scored in core/budget.stet, which counts the calls.
- There's one draw for each point that the run made, with that point's score and the threshold that was in force. It's only tested that the draw has the point's parameters.
- The population is full at every layer, until too few points are left to fill it. From there on, it's the number that are left.
- However a run stops, `best` is the best score among its draws, and `remaining` is worked out from `best` and the draws that had retired by then.
- `calls` is the number of times that the model was scored, and even a run that fails has kept to `max_calls`. The uniform numbers that are scored are strictly between 0 and 1.
- A run fails if the model fails or gives a score of NaN or positive infinity, and for no other reason.
- The reason for stopping is true, as this table spells out.

| `stop` | What's proved |
|-|-|
| `:converged` | The population was full, a point that fits had retired, and `remaining` is below `tolerance`. The live points don't all share a uniform number in any dimension. A run never goes on once its full population's estimate is below that. |
| `:plateau` | A full population tied, at a score that isn't impossible, and `remaining` isn't below `tolerance`. Some points had retired, or there are 0 dimensions. The live points don't all share a uniform number in any dimension. |
| `:flat_start` | There's at least one dimension, the draws are just the first population, and they tie at a score that isn't impossible. Every run whose first points tie like that, with at least one dimension, gives this reason. |
| `:no_fit` | The draws are just the first population, and all are impossible. |
| `:stuck` | Either a search came back with nothing, or a full population shared a uniform number in some dimension, and not both. It's only tested that a search comes back with nothing just when its walk couldn't move. |
| `:out_of_calls` | `calls` is `max_calls`, and the population wasn't full. |

### `carry_on`
- What's proved above of a run's populations, `best`, `remaining` and reason for stopping also holds for the new run. It's only tested that it keeps the old run's draws, and is the run that one go would make.
- A stuck run's `remaining` is exactly the estimate that goes with its cause. That's the one for a full population if its live points were found to share a number, and otherwise the one for a population that was being refilled.
- That holds even for a run that was already stuck, since its points are gone through again and a shared number is found again. Its searches aren't made again, so the proof takes the old run's word that one came back with nothing. It's only tested, for both causes, that such a run's `remaining` is the very number that it had before.
- A merge, a looser `tolerance` and too few `max_calls` are refused, in that order, and nothing is scored. Otherwise it fails just if the model fails or gives a bad score.
- The new run has the old settings, with the given `tolerance` and `max_calls`.
- Its `calls` are the old run's plus the times that the model was scored. Even if it fails, they have kept to `max_calls`.
- A plateau, a flat start, a run with no fit and a stuck one keep their reason, and nothing is scored.

### `load`
- No text makes it panic, unless your `prior` does. That leaves out running out of memory.
- What it returns never has a seed twice, runs with different dimensions, or a run that finished with its live points sharing a uniform number. It's only tested that it's the run that was saved, and that damaged text is refused.

### `merge`
- A merge uses each seed's latest single run, by the rule in "Merging runs". It never passes over a merge of two or more runs, or any run in a list with no seed twice.
- Adding a single run with another single run's seed, and fewer calls, never changes which runs are picked. But the list is refused if the added run has a point that the latest lacks. It's only tested that a real earlier save never has one.
- It has the very same draws as the runs that it uses, apart from their weights, and keeps their endings in order. At each score, its population is the sum of theirs.
- It never has a seed twice, and never succeeds if any of the runs that it's given differ in dimensions.
- It only passes over a run if one that it uses has each of that run's points, with the same uniform numbers and score. It's only tested that the points which a run keeps are those of its draws.
- It refuses a list only if it's empty, the dimensions differ, a seed that's inside a merge of two or more comes twice, or a seed's latest run doesn't begin with the points of its others. Which error it gives is only tested.
- `is_converged` is true just when every run in it converged.

### `compare`
- It succeeds just when each side passes the rule in "When `compare` refuses". So runs that all finished are never refused, and a plateau doesn't count as the top if any draw in the merge beats it. That doesn't show that a run found the real top, since one that missed a peak can pass.
- It never accepts a side that has parameters to fit and whose draws all have one score. But one draw with a lower score, even an impossible one, can be enough to let a flat floor pass.
- A refusal never gives `:converged` or `:plateau` as its reason, and `log_bayes_factor` is the first log evidence less the second.

## The tests in detail
Nothing in this table is proved.

| What's tested | Where and how |
|-|-|
| The arithmetic is right, and never gives NaN. It turns a layer's count and population into a volume, and then into the evidence, the error, the weights and the estimate of what remains. | tests/plain_run.tests works each out again with a plain list, for runs with every kind of stop. |
| The evidence isn't biased, and the errors match the scatter. | test/calibration.stet runs eight models with known evidence 100 times each. |
| Each draw has the very score that `score` gave for its parameters, however low, and `BadScore` says where a bad score was. | tests/sample.tests tries scores of every size. |
| A seed repeats its run, runs with different seeds share no points, and `sweeps` sets the length of a walk. | tests/sample.tests tries each. |
| Slice sampling spreads its points evenly, and runs end. | core/slice.tests counts where many walks end, and tests/stops.tests runs awkward models. |
| A run gets stuck on a peak that's out of reach, and not on one that's just within it. | tests/unreachable.tests tries tails and needles of both kinds. |
| A run in pieces is the run that one go makes, and a saved run reads back exactly. | tests/carry_on.tests compares them to the bit, for generated models, limits and tolerances. |
| Text that's cut short or has a character changed is refused, with the right reason. | tests/saving.tests damages a save at every place, and core/envelope.tests checks the reasons. |
| No text makes `carry_on` panic. It rebuilds the population from the run's points, and checks on every call that they lead to the run's ending. | tests/forged.tests carries on texts that were edited under a right checksum. |
| A merge of many saves is, to the bit, the merge of the latest ones, and adding earlier ones changes nothing. | tests/later_saves.tests compares generated lists with a pick by hand. |
| `merge_each` gives the same merge or refusal as `merge`, and so loses no point. It needs memory for about the saves that it uses. | tests/later_saves.tests compares the two on generated lists, and on every short list of some awkward runs. test/folder_memory.stet measures the memory. |
| The program that merges a folder gives the merge of its real saves. | demo/folder.stet is that program, and demo/folder.tests runs it on a simulated disk while jobs save and are killed. |
| `mean`, `effective_draws`, a comparison's error and the messages are right, and a refusal's reason is the highest run's. | tests/summaries.tests and tests/compare.tests have most of these. |
| Large runs work, and can be saved and read back. | test/size.stet runs a population of 100,000, models of 30 and 40 dimensions and a merge of 1,000 runs. It also merges a list of 11,000 saves. |
| The examples on this page print what they show. | test/readme.sh follows them in new projects. |
