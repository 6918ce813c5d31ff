// Merging a folder as README.md shows needs memory for the saves that it uses, and not for the
// rest.
import io
import nested { Settings }
import unix { Process }
import ../demo/folder { merge_folder }

fn numbers(uniforms: [F64]) -> List<F64> { copy uniforms }

fn score(at: List<F64>) -> F64 { at.sum(x => -0.5 * ((x - 0.5) / 0.03).powi(2)) }

const pieces = 100

// The last save of each run is about 0.6 MB.
fn run_job(root: Path, seed: Int) {
  var run = nested.sample(Settings { dimensions: 5, seed, max_calls: 500 }, numbers, score)
  for piece in 1..=pieces {
    run = nested.carry_on(run, numbers, score, 0.01, Size(12_000 * piece))
    io.save("{root}/all/{seed}-{piece}.txt", nested.save(run), durable: false)
  }

  io.save("{root}/latest/{seed}.txt", nested.save(run), durable: false)
}

fn peak_megabytes() -> Int {
  :ok(_, _, peak) = Process.resource_usage() else panic("the system reports a process's memory")
  peak / 1_000_000
}

fn main() -> u8 {
  io.with_temp_folder(root => {
    for name in ["latest", "all"] { io.make_folders("{root}/{name}") }
    for seed in [1, 2] { run_job(root, seed) }

    expected = merge_folder("{root}/latest")
    before = peak_megabytes()
    merged = merge_folder("{root}/all")
    after = peak_megabytes()
    Console.print("{before} MB for the latest saves, and {after} MB for all")
    if merged == expected and after < 2 * before { 0 } else { 1 }
  })
}
