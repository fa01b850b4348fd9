// The README's examples, which are read from the page itself.
import server/scenarios { CommandResult, run_command, write_file }
import ../main { with_files }
import ../recipe

const readme: [u8] = embed "../../README.md"
const example_recipe: [u8] = embed "../../recipes/tuna.txt"
const example_log: [u8] = embed "../../examples/batch.csv"
const example_script: [u8] = embed "../../examples/lies.txt"

// The README's indented paragraphs, without their indentation.
fn readme_samples() -> List<Text> {
  text = readme.utf8() else panic("the README is UTF-8")
  var samples = List<Text>()
  for paragraph in text.split_text("\n\n") {
    if paragraph.starts_with("    ") {
      samples.push(paragraph.lines().map(line => line.trim_prefix("    ")).join("\n") + "\n")
    }
  }

  samples
}

test "the README's commands print what it shows" with scenarios {
  with_files([("recipes/tuna.txt", example_recipe)], () => {
    write_file("examples/batch.csv", example_log)
    write_file("examples/lies.txt", example_script)
    sessions = readme_samples()
      .filter_map(sample => sample.strip_prefix("$ tmp/cook ").map(rest => Text(rest)))

    // An example that's written in some other way mustn't be skipped.
    expect sessions.size >= 6 and sessions.size == readme.utf8_lossy().count("$ ")
    for session in sessions {
      (arguments, output) = session.cut('\n')
      expect run_command(arguments) == CommandResult { stdout: output else "" }
    }
  })
}

test "the README's recipe is the example recipe" {
  [shown] = readme_samples().filter(sample => sample.starts_with("heat")) else {
    panic("the README shows one recipe")
  }

  expect recipe.parse(shown) == recipe.parse(example_recipe.utf8_lossy())
}

test "the README's log and script are the example files" {
  expect readme_samples().has(example_log.utf8_lossy())
  expect readme_samples().has(example_script.utf8_lossy())
}
