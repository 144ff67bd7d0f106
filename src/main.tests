// These tests run the real main on a simulated machine.
import server/scenarios { CommandResult, run_command, write_file }
import ./samples { cove }

fn with_tool(commands: fn()) {
  scenarios.run(main, autostart: false, files: [("cove.json", cove)], commands)
}

const cove_summary = """
  Time step: 0.328 s
  Buoy: arrives at 6.56 s (step 20), highest 0.695 m
  Lake: no arrival, highest 0 m

  """

test "it prints each marker's arrival" with scenarios {
  with_tool(() => {
    expect run_command("cove.json") == CommandResult { stdout: cove_summary }
  })
}

test "a missing or mistaken scene ends it with 2" with scenarios {
  with_tool(() => {
    expect run_command("x")
      == CommandResult { exit_code: 2, stderr: "ripples: \"x\": no such file or folder\n" }
    write_file("x", cove.replace(`"row": 4`, `"row": 3`))
    expect run_command("x")
      == CommandResult { exit_code: 2, stderr: "ripples: markers[1]: column 6, row 3 is on land\n" }
    expect run_command("").exit_code == 2
  })
}
