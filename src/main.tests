// Wrong command lines and repeated options. The command's other tests are in end_to_end/.
import server/scenarios { CommandResult, run_command, write_file }
import ./end_to_end/machine { example_trees, six_steps, usage_error, walker, with_files }

test "a wrong command line or an unreadable file exits with 2" with scenarios {
  with_files(example_trees, () => {
    expect run_command("check x")
      == CommandResult { exit_code: 2, stderr: "fielder: \"x\": no such file or folder\n" }
    write_file("binary.bt", [u8(255)])
    expect run_command("check binary.bt").exit_code == 2
    expect run_command("check").exit_code == 2
  })
}

// No file exists here, so trying to read one would give another message.
test "an option with a value can't be repeated, in any spelling" with scenarios {
  cases: List<(Str, Str, List<Str>)> = [
    ("run f.bt", "--timeline", ["-t a", "-ta", "--timeline b", "--timeline=b"]),
    ("run f.bt -t a", "--steps", ["--steps 2", "--steps=3", "--steps x"]),
    ("run f.bt -t a", "--tree", ["--tree nope", "--tree=t"]),
    ("show f.bt", "--tree", ["--tree t", "--tree="]),
  ]
  with_files([], () => {
    for (command, option, spellings) in cases {
      for first in spellings {
        for second in spellings {
          expect run_command("{command} {first} {second}")
            == usage_error("{option} was given twice (see --help)")
        }
      }
    }
  })
}

test "--summary has no value to lose, so it can be repeated" with scenarios {
  with_files([("f.bt", walker), ("t", six_steps)], () => {
    expect run_command("run f.bt -t t --summary --summary")
      == CommandResult { stdout: run_command("run f.bt -t t --summary").stdout }
  })
}
