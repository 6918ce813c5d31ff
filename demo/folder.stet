import io
import nested { Run }

// This has to be the mapping that the jobs used.
fn prior(uniforms: [F64]) -> List<F64> { copy uniforms }

fn read_save(file: Path) -> Run<List<F64>> { nested.load(io.read_text(file), prior) }

pub fn merge_folder(folder: Path) -> Run<List<F64>> {
  nested.merge(io.list_names(folder).map(name => read_save("{folder}/{name}")))
}

fn main() {
  merged = merge_folder("saves")
  Console.print("{merged}, from {merged.draws.size} draws")
}
