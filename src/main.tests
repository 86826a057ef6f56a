// These tests run the real main on a simulated machine.
import server/scenarios { CommandResult, run_command, start_command, write_file }

fn with_tool(scene: fn()) { scenarios.run(main, autostart: false, scene) }

fn refused(stderr: Str) -> CommandResult { CommandResult { exit_code: 2, stderr } }

test "ranges prints the farm's ranges over the defaults" with scenarios {
  with_tool(() => {
    expect run_command("ranges").stdout.contains("\npregnancy,110,120,")
    write_file("farm.csv", "stage,min,max\npregnancy,112,118\n")
    printed = run_command("ranges --ranges farm.csv").stdout
    expect printed.contains("\npregnancy,112,118,") and printed.contains("\nnursing,18,35,")
  })
}

test "a file that can't be used is named, with its bad lines" with scenarios {
  with_tool(() => {
    expect run_command("ranges --ranges x") == refused("sowcycles: x: no such file or folder\n")
    write_file("x", "stage,min,max\npregnancy,118,112\n")
    expect run_command("ranges --ranges x") == refused("sowcycles: x:2: min is above max\n")
  })
}

test "a reader that goes away ends the tool with 141" with scenarios {
  with_tool(() => {
    process = start_command("ranges")
    process.close_output()
    expect process.wait_for_exit(1m) == 141
  })
}
