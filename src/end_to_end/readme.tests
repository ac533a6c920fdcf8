// The examples in README.md.
import server/scenarios { run_command }
import ./machine { common, with_files }

const readme: [u8] = embed "../../README.md"
const slip: [u8] = embed "../../examples/slip.bt"
const edge: [u8] = embed "../../examples/edge.timeline"
const sweeper: [u8] = embed "../../examples/sweeper.bt"
const called_off: [u8] = embed "../../examples/called_off.timeline"

test "the README's first example runs as shown" with scenarios {
  command = "run examples/slip.bt --timeline examples/edge.timeline"
  with_files([("examples/slip.bt", slip), ("examples/edge.timeline", edge)], () => {
    result = run_command(command)
    expect (result.exit_code, result.stderr) == (0, "")
    expect readme.contains(slip) and readme.contains(edge)
    expect readme.contains("out/fielder {command}\n\n```\n{result.stdout}```\n")
  })
}

test "the README's examples of giving up and of --steps run as shown" with scenarios {
  files = [
    ("examples/common.bt", common),
    ("examples/sweeper.bt", sweeper),
    ("examples/called_off.timeline", called_off),
  ]
  option = each("--summary", "--steps 6")
  command =
    "run examples/common.bt examples/sweeper.bt --timeline examples/called_off.timeline {option}"
  with_files(files, () => {
    result = run_command(command)
    expect (result.exit_code, result.stderr) == (0, "")
    expect readme.contains(sweeper)
    expect readme.contains("out/fielder {command}\n\n```\n{result.stdout}```\n")
  })
}
