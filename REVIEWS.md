# Reviews

## 2027-01-09, at 73cc828
I found no bug in the package's code, and one small one in an example in README.md.

### What I tried
- About 20 models with known evidence, at 60 to 2,000 seeds each, singly and merged: many ties, whole-number parameters, impossible ground, twin peaks, thin straight ridges, poles and scores near -1e14. With populations of 100 or 500 the errors matched the scatter.
- 3,000 shuffled folders of runs that were saved, read back and carried on with random limits and tolerances. Each merged exactly as its latest saves do, and each run was the one that one go makes.
- The largest and smallest seeds, scores of ±1.7e308, tolerances of 5e-324 and 1e300, and a forged text whose generator is all zeros, which is refused.
- Size. 160,000 small saves merge, save and read back in 0.5 s. A population of 400,000 (4.3 million draws, 138 MB of text) reads back equal.
- README.md's examples and the demo, and a job that's killed while it saves.

### Bug: README.md's way to merge a folder fails if a job was killed while saving, or is saving now
**Input.** Take README.md's program for a run in pieces, and have it `io.save` each piece to `saves/1-{ending.calls}.txt`. Kill it during a save, and then run README.md's two lines that merge the folder. In one try the folder held six whole saves and the hidden file `.1-700000.txt.7efe274493e9fc72.saving~`. To repeat it without a kill, put an empty file of that name among good saves.

**Right answer.** The merge of the six saves. README.md expects jobs to be killed, and says to "read them all back and merge the lot". The ticket asks to merge the folder as it stands.

**What it did.** It failed with "the saved run has been cut short or changed", or with "the text isn't a saved run" if the hidden file was empty. Neither names a file, and every save that `ls` shows is good. That happened after 2 of 200 kills at random times. Merging while the job was running failed 10 times in 200, with an error about such a hidden file. Nothing is lost, and the merge worked once the job had been run again.

### Gaps for the owner to decide
README.md or NOTES.md names all but the second. Settings are the defaults unless given, and the parameters are the uniform numbers.

1. **`compare` accepts a plateau that's only a floor.** In 4 dimensions, score -1e30 outside a centered box of side 0.2, with normal log densities (mean 0.5, deviation 0.02) inside it, and make `x[0] < 0.05` impossible. The log evidence is 0. For 8 of seeds 1 to 20, such as 2 and 3, the run is a plateau, and `compare` accepts it at -1e30 ± 0.01. It's the impossible strip that stops it being a flat start, which would be refused.
2. **A tiny population can state an error that's far too small.** For a normal density (mean 0.5, deviation 0.03) in 1 dimension, the log evidence is 0. With `population: 2`, seed 76 finds the peak and converges at 2.56 ± 0.02. Of 2,000 seeds, 32 missed by over five times their error, as did 14 with a population of 3, 4 with 5, and none with 10. That comes with the method, but README.md allows 2 with no warning, and rule 5 in NOTES.md makes no exception for it.
3. **A run that missed a peak converges.** The ticket's spike model has a log evidence of 4.62. Six of seeds 1 to 12 converge near 0 ± 0.13, and `compare` accepts them. The merge of all twelve gives 4.48 ± 0.09.
4. **Thin curved ridges can be worse than README.md's 2.5 times.** In 8 dimensions, give each pair (x, y) normal densities: x about 0.5 with deviation 0.08, and y about 0.1 + 4(x - 0.5)² with deviation 0.001. The log evidence is 0. Seeds 1 to 20 scatter about 7 times as far as their errors say, and merging doesn't help: it gives -0.98 ± 0.05, all converged.
5. **Two models can be mixed without a word.** With the ticket's bell in 2 dimensions, stop seed 1 at 100,000 calls and carry it on with 5 added to the score. It converges at 4.21 ± 0.10, where the two models have 0 and 5. A merge of one run of each, with different seeds, gives 1.68 ± 0.08.
6. **A seed that's used again with a larger population is refused,** though the ticket would use the run with more calls. This is the open question in NOTES.md. It's easy to meet, since README.md advises a larger population when in doubt: bell with seed 1 at populations of 500 and 1,000 gives `:same_seed`.

## 2027-01-09, at 9fbaf74
A second look at the same code, where the first didn't go. I found one bug, which takes an extreme model. The bug above, in README.md's way to merge a folder, is still there.

Settings are the defaults unless given, and the parameters are the uniform numbers.

### What I tried
- A separate project that adds the package and releases a program. `stet prove deps` passes there. So do a score that prints and keeps a count, a caller's own failure named `OutOfCalls`, and 16 parallel jobs that carry on, load and merge one run.
- Eight runs as native, JavaScript and Wasm builds, with ties of 0 and -0 in four. Their saves have the same checksums on each.
- Regressions with exact evidence (polynomials with 6 and 10 coefficients), chains of up to 50 tightly linked parameters, funnels, a thin ring, heavy tails, and scores that are rounded, noisy or underflow. Also 100 dimensions with a population of 50. The errors covered the misses, apart from the cases below and some models with two peaks, which README.md warns of.
- 1,600 merges of one small finished run with nine that were cut short. The errors matched the scatter, and `compare` refused none. With one seed on both sides, a comparison's error was still about right.
- A save of 2.2 GB, which reads back equal, and a run of 30 dimensions in 230 pieces, which takes 5 s against 2 s in one go.

### Bug: a peak that an F64 can't resolve gives a wrong evidence as `:converged`, if there's a second parameter
**Input.** Take 2 dimensions and seed 1. The score is the normal log density of `x[1]` (mean 0.5, deviation 0.03), plus one of these:

- **Narrow:** the normal log density of `x[0]`, with mean 0.5 and deviation 1e-18.
- **Far:** the normal log density of `-ln(1 - x[0])`, with mean 50 and deviation 1. That's the usual mapping for an exponential prior, with data far out in its tail, so it's the one that a user is likelier to meet.

**Right answer.** The log evidence is 0 for narrow and -49.5 for far. The run should give that, or else not report that it finished. Rule 5 in NOTES.md says that a finished run which found every peak is right to about its error, and the narrow run finds its peak. README.md says that such a peak gives `:stuck` or may look flat, and both models do give `:stuck` in 1 dimension, without the `x[1]` term.

**What it did.** Narrow converges at 3.67 ± 0.28. Far converges at -125.89 ± 0.28, with a posterior mean of 36.7 where it should be 49, and `compare` accepts it. Seeds 1 to 20 all converge and agree, and merge to -125.61 ± 0.06, so repeating the run gives no warning. With a mean of 40 it gives -43.18 ± 0.28 for -39.5, and with 36 it's right. The same prior written as `-ln(x[0])` is right at 50 too.

### Gaps for the owner to decide
1. **Merging a folder as README.md shows needs twice the folder's size in memory.** Save the ticket's bell in 30 dimensions after every 100,000 calls. One seed makes 230 files, 1.7 GB in all, and the merge peaks at 3.5 GB, though the save that it uses is 13 MB. Two seeds need 6.9 GB. Merging each file as it's read needs 141 MB for one seed, but is refused with `:same_seed` once there are two. README.md gives the size of one save, and no warning about a folder.
2. **`compare` can pass a run that was cut short on a peak that the finished run missed.** With the ticket's spike, merge seed 3, which converges with a best score of 13.4, and seed 8 with `max_calls` 1,500,000, which has reached 18.6. The broad peak tops out at 13.8, so that point is on the spike. `compare` accepts -0.01 ± 0.09, where the answer is 4.62. Each of the six seeds from 1 to 12 that find the spike was cut at every 100,000 calls from 1,000,000 to 1,900,000, and five passed at some cut after reaching it. README.md allows this for "the foot of a hidden peak", but rule 9 in NOTES.md makes no exception.
