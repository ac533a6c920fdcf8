// Helpers for running the real main on a simulated machine. The other files in this folder each
// test one subject that way, and src/main.tests tests the command line itself.
import server/scenarios { CommandResult, run_command }
import ../main

pub const common: [u8] = embed "../../examples/common.bt"
pub const cover: [u8] = embed "../../examples/cover.bt"
pub const drive: [u8] = embed "../../examples/drive.timeline"

// A tree of one action, and a timeline in which it fails, succeeds and is left running.
pub const walker = "action walk_in\ntree mid_on \{\n  do walk_in\n}\n"
pub const six_steps = "step  step walk_in fails  step  step  step walk_in succeeds  step"

// A file's name and what it holds.
pub type File = (Str, [u8])

pub const example_trees: [File] = [("common.bt", common), ("cover.bt", cover)]

// Plays a scene on a machine that has these files, and on which `run_command` runs the program.
pub fn with_files(files: [File], program: concurrent fn() -> u8 = main.main, scene: fn()) {
  scenarios.run(program, autostart: false, files: files, scene)
}

// Expects `run` to succeed with these trees and this timeline, and to print exactly `printed`.
pub fn expect_run(trees: Str, steps: Str, options: Str, printed: Str) {
  with_files([("f.bt", trees), ("t", steps)], () => {
    expect run_command("run f.bt -t t {options}") == CommandResult { stdout: printed }
  })
}

pub fn usage_error(message: Str) -> CommandResult {
  CommandResult { exit_code: 2, stderr: "fielder: {message}\n" }
}
