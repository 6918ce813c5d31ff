# Notes

## Open questions
None.

## Rules that must always hold
1. Retired scores never decrease, in one run or in a merge of several.
2. Each replacement beats the threshold in force.
3. Tied points retire together, and the volume shrinks as it should for a population that loses them all before any is replaced.
4. A run reports convergence only when the estimated remaining evidence is below tolerance. Any other stop gives its reason.
5. The evidence is right to within about its stated error, if the run had a population of 10 or more, finished, found every peak and walked far enough. A smaller population can state an error that's far too small. The weights of the draws add up to 1, to within rounding.
6. A merge loses no draw, and never counts a run twice. So it only passes over a run whose points are all in the run that it uses for that seed, and otherwise refuses the list, as when a run has the latest one's seed but isn't a save of it.
7. A score that isn't a number never gets into a result.
8. The model is never scored more than `max_calls` times, counting from the run's very beginning.
9. `compare` refuses a side that has no run which converged or reached a plateau. It also refuses one in which a run that was cut short got higher than all of those, unless the highest of them converged and the evidence above its best score is estimated at less than its `tolerance`. So it may accept a side in which a run was cut short just after reaching a peak that the finished runs missed, since nothing can tell that point from a lucky one.
10. `compare` never accepts a side that has parameters to fit and whose draws all have one score.
11. A run's reason is `:flat_start` just when it has 1 or more dimensions and its first points all tied at a score that isn't impossible, whatever its `tolerance` and `max_calls`.
12. Each draw's score is the score that the model gave, however low.
13. However often a run is stopped, saved, read back and carried on, it's exactly the run that would have been made in one go, and the model has been scored the same number of times.
14. A saved run or merge reads back exactly, and reading never scores the model. Text that's cut short or has a character changed is refused.
15. No text, even one made by hand, makes reading or carrying on crash, or gives a run whose scores decrease, aren't numbers or don't beat their thresholds. A crash in the caller's own mapping, as when a text has other dimensions than it expects, is the caller's to prevent.
16. Carrying on is refused for a merge of two or more runs, then for a looser `tolerance`, then for a `max_calls` below the calls already made, and before anything is scored.
17. Carrying on a plateau, a flat start, a run with no fit or a stuck one changes only its settings, and scores nothing.
18. Of the single runs with one seed, a merge uses the latest: the one with the most calls, then the tightest `tolerance`, then the first in the list. The result is exactly the merge of the list without the others. A merge of one run counts as that run, but a seed that comes twice is refused if it's inside a merge of two or more.
19. If a list has a run, adding saves of it that have fewer calls never changes the merge.
20. A list with no seed twice has all its runs merged, and spends no time on picking saves.
21. A run never converges or reaches a plateau while all its live points have the very same uniform number in some dimension. It stops as stuck, whatever its `tolerance`.
22. Rule 21 doesn't change a bit of a run whose peak the uniform numbers can resolve, or slow it down.
23. README.md's way to merge a folder gives the merge of its real saves, whatever a killed or running job has left there. A real save that's damaged fails it, and is named.
24. `merge_each` gives the merge that `merge` would of all its runs, or the same kind of refusal. It needs memory for about the saves that it uses, and so does README.md's way to merge a folder.

## Other rules
- The tolerance is relative. The estimated remaining evidence is the best live fit times the volume that's left, divided by the evidence that has been added up so far.
- A run is stuck the first time that its population has been refilled and shares a uniform number, even if its points might have spread out again. Only a full population is judged, and not the few that outlive a tie.
- A full population that all ties, and isn't stuck, has converged if that estimate is below tolerance. Otherwise it's a plateau, apart from a flat start and `:no_fit`.
- A merge has converged when each of its runs has, by that run's own tolerance. The remaining evidence isn't estimated again for the whole.
- Points tie when their scores are equal as numbers, so 0 and -0 tie, and so do impossible points. Tied draws have equal weights.
- Convergence is judged only when the population is full. A run that stops while it's replacing points gives that reason, however little evidence remains.
- A search that `max_calls` cuts short gives no draw, though its calls are counted. Carrying on finishes it without making those calls again.
- `prior` is called once more for each draw after the run stops, and for every draw, old or new, when it's read back or carried on. Those calls don't count toward `max_calls`.
- A merge of just one run can be carried on, as that run could.
- A merge checks the dimensions of every run that it's given, even one that it would pass over, and does so before it looks at the seeds. If several seeds are at fault, `:same_seed` names any one of them.
- Carrying on with no `max_calls` means no limit, whatever limit the run had. A limit may be lower than the old one, if it covers the calls already made.
- A `tolerance` that isn't above 0 is a mistake in the calling program when carrying on too. An infinite one is refused as looser.
- A saved run is one line of ASCII, with no line break of its own. Any line breaks after it, LF or CR LF, are ignored.
- The checksum catches accidents, and isn't a signature. A text that's made by hand is accepted if its points could have made a run that stopped for the reason it gives, and it has no more than 2^56 calls.
- A save from before rule 21 is refused as `:inconsistent` if its run had come to share a uniform number. Any other reads back the same.
- A run in which nothing fitted has an infinite error, and `mean` fails with `NoFit`. It can still be merged, and then counts against the evidence.
- A flat start reports the evidence, error and weights that a flat model would have, so its error is 0. It can be merged like any other run.
- When `compare` refuses a merge, it gives the reason of the run that got highest.
- `mean` is never outside the values that it averages, and keeps its precision however far from 0 they are.
