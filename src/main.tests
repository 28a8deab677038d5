// The commands and their exit codes. The tests of a running daemon are in scenes/, by subject.
import server/scenarios { CommandResult, run_command }
import ./scenes/support/setup { with_daemon, with_long_chapter }
import ./scenes/support/steps { record_of, seconds_for }
import ./scenes/support/typesetter { set_page }

with scenarios

test "the daemon doesn't start with a broken outline or a missing helper" {
  scenarios.run(main, autostart: false, files: [("good", "heat 1"), ("bad", "heat")], () => {
    Exec.only_scripts = true
    broken = run_command("-s book.sock serve --outline bad --helper typeset")
    expect broken.exit_code == 2 and broken.stderr.contains(`"bad": line 1: expected NAME PAGES`)
    missing = run_command("-s book.sock serve --outline good --helper typeset")
    expect missing.exit_code == 2 and missing.stderr.contains("can't run the helper")
  })
}

test "the commands fetch a page, announce an edit and print the report" {
  with_daemon("", () => {
    expect run_command("-s book.sock page ann optics 3") == CommandResult { stdout: "optics 3" }
    set_page("optics", 3, "new 3")
    expect run_command("-s book.sock edit optics 3") == CommandResult {}
    expect run_command("-s book.sock page ann optics 3") == CommandResult { stdout: "new 3" }
    expect run_command("-s book.sock report").stdout.starts_with("pages sent: 2\n")
  })
}

test "the command says that a reader has left" {
  with_long_chapter(() => {
    _ = seconds_for("ann", 1)
    expect run_command("-s book.sock leave ann") == CommandResult {}
    expect record_of("ann") == "used 0 of the last 0 guesses, away"
  })
}

test "a command that fails prints no page, and says why" {
  with_daemon("", () => {
    expect run_command("-s book.sock edit heat 1")
      == CommandResult { exit_code: 1, stderr: "previews: no such chapter\n" }
    expect run_command("-s book.sock next ann heat 1")
      == CommandResult { exit_code: 1, stderr: "previews: no such chapter\n" }
    expect run_command("-s book.sock next ann optics 0").exit_code == 2
    expect run_command("-s other.sock report").exit_code == 1
    expect run_command("-s book.sock page ann ../optics 1").exit_code == 2
  })
}
