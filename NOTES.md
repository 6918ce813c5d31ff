# Notes

## Open questions
None.

## Rules that must always hold
- **Order.** Retired scores never decrease, in one run or in a merge of several, and each replacement beats the threshold in force.
- **Ties.** Tied points retire together, and the volume shrinks as it should for a population that loses them all before any is replaced.
- **Scores.** Each draw's score is the score that the model gave, however low. A score that isn't a number never gets into a result.
- **Calls.** The model is never scored more than `max_calls` times, counting from the run's very beginning.
- **Stopping.** A run reports convergence only when the estimated remaining evidence is below tolerance, and any other stop gives its reason. It never converges or reaches a plateau while all its live points have the very same uniform number in some dimension, but stops as stuck, whatever its `tolerance`. Its reason is `:flat_start` just when it has 1 or more dimensions and its first points all tied at a score that isn't impossible, whatever its `tolerance` and `max_calls`.
- **Accuracy.** The evidence is right to within about its stated error, if the run had a population of 10 or more, finished, found every peak and walked far enough. The weights of the draws add up to 1, to within rounding.
- **Comparing.** `compare` refuses a side that has no run which converged or reached a plateau, and so never accepts one that has parameters to fit and whose draws all have one score. It also refuses a side in which a run that was cut short got higher than all those that finished, unless the highest of them converged and the evidence above its best score is estimated at less than its `tolerance`.
- **Merging.** A merge loses no draw, and never counts a run twice. Of the single runs with one seed, it uses the latest: the one with the most calls, then the tightest `tolerance`, then the first in the list. The result is exactly the merge of the list without the others, so adding earlier saves of a run never changes it. A merge of one run counts as that run. The list is refused if a run has a point that its seed's latest lacks, or if a seed that comes twice is inside a merge of two or more. `merge_each` gives the same merge or the same kind of refusal, and needs memory for about the saves that it uses.
- **Folders.** README.md's way to merge a folder gives the merge of its real saves, whatever a killed or running job has left there, and needs memory for about the saves that it uses. A real save that's damaged fails it, and is named.
- **Carrying on.** However often a run is stopped, saved, read back and carried on, it's exactly the run that would have been made in one go, and the model has been scored the same number of times. So a plateau, a flat start, a run with no fit or a stuck one changes only its settings. Carrying on is refused for a merge of two or more runs, then for a looser `tolerance`, then for a `max_calls` below the calls already made, and before anything is scored.
- **Saving.** A saved run or merge reads back exactly, and reading never scores the model. Text that's cut short or has a character changed is refused. No text, even one made by hand, makes reading or carrying on crash, or gives a run whose scores decrease, aren't numbers or don't beat their thresholds. A crash in the caller's own mapping, as when a text has other dimensions than it expects, is the caller's to prevent.

## Other rules
- Only a full population is judged, and not the few points that outlive a tie. So a run that stops while it's replacing points gives that reason, however little evidence remains.
- A run is stuck the first time that its population has been refilled and shares a uniform number, even if its points might have spread out again.
- Points tie when their scores are equal as numbers, so 0 and -0 tie, and so do impossible points. Tied draws have equal weights.
- A search that `max_calls` cuts short gives no draw, though its calls are counted.
- `prior` is called once more for each draw after the run stops, and for every draw, old or new, when it's read back or carried on. Those calls don't count toward `max_calls`.
- Each run in a merge has converged or not by its own tolerance. The remaining evidence isn't estimated again for the whole.
- A merge checks the dimensions before it looks at the seeds. If several seeds are at fault, `:same_seed` names any one of them.
- Carrying on may lower `max_calls`, if the new limit covers the calls already made.
- A `tolerance` that isn't above 0 is a mistake in the calling program when carrying on too. An infinite one is refused as looser.
- A saved run is all ASCII. Any number of line breaks after it, LF or CR LF, are ignored.
- The checksum catches accidents, and isn't a signature. A text that's made by hand is accepted if its points could have made a run that stopped for the reason it gives, and it has no more than 2^56 calls.
- A run in which nothing fitted has an infinite error, and `mean` fails with `NoFit`. It can still be merged, and then counts against the evidence.
- A flat start reports the evidence, error and weights that a flat model would have, so its error is 0.
- `mean` is never outside the values that it averages, and keeps its precision however far from 0 they are.
