// The tests in rules/ run the real main on this simulated machine, with a file for each subject.
import server/scenarios { CommandResult, run_command }

pub fn with_tool(scene: fn()) {
  scenarios.run(main, autostart: false, files: [("shots.txt", "001\n011\n110\n")], scene)
}

pub fn refused(message: Str) -> CommandResult {
  CommandResult { exit_code: 2, stderr: "qshot: {message}\n" }
}

test "help describes each command" with scenarios {
  with_tool(() => {
    (command, words) = each(("pack", "pack lines"), ("count", "count the"), ("score", "score a"))
    expect run_command("{command} --help").stdout.lines()[1].starts_with(words)
  })
}
