import nested { Settings }
import sim
import system { FakeDisk, FakeLog, FakeStdout }
import tasks
import ../tests/models { Drawn, Model, five_dimensions }

const readme: Str = embed "../README.md"
const program: Str = embed "folder.stet"

test "README.md shows this very program" {
  expect readme.contains(program.replace("import nested", "import science/nested"))
}

with Fs, Disk, FileInfo, FileControl = FakeDisk.new()

// Saves a run to a new file after each piece.
fn run_job(settings: Settings, piece: Size) {
  io.make_folders("saves")
  var run = Model.bell.run(Settings { ..settings, max_calls: piece })
  loop {
    ending = run.endings[0]
    io.save("saves/{settings.seed}-{ending.calls}.txt", nested.save(run))
    if ending.stop != :out_of_calls { break }
    run = Model.bell.carry_on(run, settings.tolerance, ending.calls + piece)
  }
}

fn run_two_jobs() {
  for seed in [1, 2] { run_job(Settings { ..five_dimensions, seed }, 100_000) }
  expect io.list_names("saves").size == 28
}

data Outcome { code: u8, output: Text = "", log: Text = "" }

fn run_main() -> Outcome {
  var stdout = FakeStdout.new(), log = FakeLog.new()
  code = with Console = edit stdout, Log = edit log { main() }
  Outcome { code, output: stdout.out.utf8_lossy(), log: log.lines.join("\n") }
}

test "the unfinished file of a job that was killed while saving is passed over" {
  set_time_limit(120s)
  run_two_jobs()
  for size in [0, 5000] {
    Fs.write_file(
      "saves/.1-700000.txt.7efe274493e9fc72.saving~",
      io.read("saves/1-700000.txt")[..size],
    )

    output = "log evidence -0.12 ± 0.10, 2 of 2 converged, from 18660 draws\n"
    expect run_main() == Outcome { code: 0, output }
  }
}

test "a real save that's damaged fails the merge, and is named" {
  set_time_limit(120s)
  run_two_jobs()
  io.save("saves/1-700000.txt", io.read("saves/1-700000.txt")[..5000])
  outcome = run_main()
  expect outcome.code == 1 and outcome.output == ""
  expect outcome.log.contains("saves/1-700000.txt")
  expect outcome.log.contains("the saved run has been cut short or changed")
}

fn save_as(name: Str, run: Drawn) { io.save("saves/{name}", nested.save(run)) }

fn in_the_plane(seed: Int, max_calls: Size? = none) -> Drawn {
  Model.bell.run(Settings { dimensions: 2, seed, max_calls })
}

fn save_a_merge_and_two_pieces() {
  io.make_folders("saves")
  save_as("1-and-2.txt", nested.merge([in_the_plane(1), in_the_plane(2)]))
  save_as("3-early.txt", in_the_plane(3, max_calls: 100_000))
  save_as("3-end.txt", in_the_plane(3))
}

fn expect_failure(message: Str) {
  outcome = run_main()
  expect outcome.code == 1 and outcome.output == "" and outcome.log.contains(message)
}

test "a folder may hold a merge, but not beside a save of one of its seeds" {
  save_a_merge_and_two_pieces()
  output = "log evidence -0.02 ± 0.05, 3 of 3 converged, from 16218 draws\n"
  expect run_main() == Outcome { code: 0, output }

  save_as("1-early.txt", in_the_plane(1, max_calls: 100_000))
  expect_failure("two runs have the seed 1, so they aren't independent")
}

test "a file that isn't a save fails the merge, and is named" {
  save_a_merge_and_two_pieces()
  io.save("saves/notes.txt", "hello")
  expect_failure("saves/notes.txt: the text isn't a saved run")
}

test "a folder that's empty, or only has an unfinished file, has no runs to merge" {
  io.make_folders("saves")
  expect_failure("there are no runs to merge")

  Fs.write_file("saves/.1-700000.txt.7efe274493e9fc72.saving~", "")
  expect_failure("there are no runs to merge")
}

// It takes three pieces to end.
fn short_job(seed: Int) -> Settings {
  Settings { dimensions: 1, seed, population: 3, tolerance: 1.0, sweeps: 1 }
}

const short_piece = 12

test "jobs that are saving, or were killed at any point, never spoil a merge" {
  run_job(short_job(1), short_piece)
  simulate(only: [:crash], () => {
    _ = tasks.map_index(3, at => {
      if at < 2 {
        return sim.with_crashes(() => run_job(short_job(2 + at), short_piece))
      }

      for _ in 0..6 { expect_whole_runs(merge_folder("saves")) }
    })
  })

  merged = merge_folder("saves")
  expect_whole_runs(merged)
  expect merged.is_converged() and merged.endings.size == 3
}

// It's a merge of runs just as their jobs had them, and has the end of the job that had ended.
fn expect_whole_runs(merged: Drawn) {
  expect merged == nested.merge(merged.endings.map(ending => Model.bell.run(ending.settings)))
  expect merged.endings[0].settings.seed == 1 and merged.endings[0].stop == :converged
}
