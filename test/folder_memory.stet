// Merging a folder as README.md shows needs memory for the saves that it uses, and not for the
// rest.
import io
import nested { Settings }
import unix { Process }
import ../demo/folder { merge_folder }

fn numbers(uniforms: [F64]) -> List<F64> { copy uniforms }

fn score(at: List<F64>) -> F64 { at.sum(x => -0.5 * ((x - 0.5) / 0.03).powi(2)) }

const pieces = 100

// How a folder's names put its saves in order. With `copies`, every file is a run's last save.
type Layout = by_seed | oldest_first | newest_first | shuffled | copies

fn Layout.file(self, seed: Int, piece: Int) -> Text {
  match self {
    :by_seed | :copies => "{seed}-{piece}.txt"
    :oldest_first => "{piece.zero_pad(3)}-{seed}.txt"
    :newest_first => "{(pieces - piece).zero_pad(3)}-{seed}.txt"
    :shuffled => "{(37 * piece % pieces).zero_pad(3)}-{seed}.txt"
  }
}

// The last save of each run is about 0.6 MB.
fn run_job(root: Path, layout: Layout, seed: Int) {
  var run = nested.sample(Settings { dimensions: 5, seed, max_calls: 500 }, numbers, score)
  for piece in 1..=pieces {
    max_calls = Size(12_000 * if layout == :copies { pieces } else { piece })
    run = nested.carry_on(run, numbers, score, 0.01, max_calls)
    io.save("{root}/all/{layout.file(seed, piece)}", nested.save(run), durable: false)
  }

  io.save("{root}/latest/{seed}.txt", nested.save(run), durable: false)
}

fn peak_megabytes() -> Int {
  :ok(_, _, peak) = Process.resource_usage() else panic("the system reports a process's memory")
  peak / 1_000_000
}

fn is_lean(layout: Layout) -> Bool {
  io.with_temp_folder(root => {
    for name in ["latest", "all"] { io.make_folders("{root}/{name}") }
    for seed in [1, 2] { run_job(root, layout, seed) }

    expected = merge_folder("{root}/latest")
    before = peak_megabytes()
    merged = merge_folder("{root}/all")
    after = peak_megabytes()
    Console.print("{layout.name}: {before} MB for the latest saves, and {after} MB for all")
    merged == expected and after < 2 * before
  })
}

fn main() -> u8 {
  if Layout.all.all(is_lean) { 0 } else { 1 }
}
