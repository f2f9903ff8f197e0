// These tests run the real main on a simulated machine. test/ tries it on real pseudo-terminals.
import server/scenarios { CommandResult, run_command }

fn with_tool(scene: fn()) { scenarios.run(main, autostart: false, scene) }

test "the stand-in answers each statement, and carries on after a mistake" with scenarios {
  with_tool(() => {
    expect run_command("stand-in", input: "1/0;\nx\n(;\nx^(1 + 1);\n") == CommandResult {
      stdout: "Practice algebra console. End each statement with a semicolon.\n"
        + "\n1: \n***** division by zero\n"
        + "\n2: \n***** missing semicolon\n"
        + "\n3: \n***** syntax error\n"
        + "\n4: \n 2\nx\n"
        + "\n5: ",
    }
  })
}
