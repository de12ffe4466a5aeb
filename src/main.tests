// The command's tests are in src/command_tests, by subject. They run the real main on a simulated
// machine, through this file, since no other can see it.
import server/scenarios

// Runs a test's commands on a machine that has the program, and these files.
pub fn with_files(files: [(Str, [u8])], scene: fn()) {
  scenarios.run(main, autostart: false, files: files, scene: scene)
}
