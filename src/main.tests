// Helpers for the tests in command/, which run the real main on a simulated machine. That folder
// has a file for each subject.
import server/scenarios { CommandResult }
import ./recipe { Recipe }
import ./samples { recipe_text }

// Runs a scene on a machine that has the tool, and these files.
pub fn with_files(files: [(Str, [u8])], scene: fn()) {
  scenarios.run(main, autostart: false, files: files, scene)
}

// Runs a scene on a machine whose only file is this recipe, as recipe.txt.
pub fn with_recipe(steps: Recipe, scene: fn()) {
  with_files([("recipe.txt", recipe_text(steps))], scene)
}

pub fn printed(lines: [Str]) -> CommandResult { CommandResult { stdout: lines.join("\n") + "\n" } }

pub fn refused(message: Str) -> CommandResult {
  CommandResult { exit_code: 2, stderr: "cook: {message}\n" }
}
