// The command on the examples, with one of their files damaged.
import server/scenarios { run_command, write_file }
import ./machine { common, cover, drive, example_trees, usage_error, with_files }

table Input | name: Str   | original: [u8] {
  common    | "common.bt" | common
  cover     | "cover.bt"  | cover
  timeline  | "t"         | drive
}

// Changes one byte of a file, or cuts the file off there.
test "damaged input is run or refused with a message" (
  input: Input,
  position: u16,
  new_byte: Ascii?,
) with scenarios {
  var damaged = copy input.original
  at = Int(position) % damaged.size
  if new_byte is some(byte) { damaged[at] = byte } else { damaged.truncate(at) }
  with_files(example_trees, () => {
    write_file("t", drive)
    write_file(input.name, damaged)
    result = run_command("run common.bt cover.bt -t t --tree cover")
    match result.exit_code {
      0 => expect result.stdout.contains("\nUnvisited: ") and result.stderr == ""
      1 => expect result.stdout == "" and result.stderr != ""
      else => expect result == usage_error("--tree: `cover` isn't declared as a tree")
    }
  })
}
