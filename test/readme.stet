// README.md has to show the very programs that are tested.
import io

fn main() {
  readme = io.read_text("README.md")
  for name in ["recorder", "recovery", "new_file"] {
    program = io.read_text("demo/{name}/main.stet")
    shown = program.replace("import writehistory", "import debug/writehistory")
    if not readme.contains("```stet\n{shown}```") { panic("README.md doesn't show demo/{name}") }
  }
}
