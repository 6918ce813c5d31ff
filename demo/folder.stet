import file_trees
import io
import nested { Run }

// This has to be the mapping that the jobs used.
fn prior(uniforms: [F64]) -> List<F64> { copy uniforms }

data BadSave { file: Text, reason: Text }

BadSave is Shown {
  fn text(self) -> Text { "{@file}: {@reason}" }
}

fn read_save(file: Path) -> Run<List<F64>> {
  text = io.read_text(file)
  nested.load(text, prior) catch e { fail BadSave { file: "{file}", reason: "{e}" } }
}

pub fn merge_folder(folder: Path) -> Run<List<F64>> {
  // A job that's saving, or was killed while it saved, has a hidden file there that isn't a save.
  names = io.list_names(folder).filter(name => not file_trees.is_unfinished(name))
  nested.merge_each(names, name => read_save("{folder}/{name}"))
}

fn main() {
  merged = merge_folder("saves")
  Console.print("{merged}, from {merged.draws.size} draws")
}
