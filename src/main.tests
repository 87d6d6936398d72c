// These tests run the real main on a simulated machine.
import server/scenarios { CommandResult, run_command }

fn with_files(scene: fn()) {
  files: List<(Str, [u8])> = [
    ("old.py", "limit = 30\n"),
    ("spaced.py", "limit=(30)  # seconds\n"),
    ("new.py", "\nlimit = 60\n"),
    ("broken.py", "limit = 30\nf(\n"),
  ]

  scenarios.run(main, autostart: false, files: files, scene)
}

test "the exit code says whether there are edits" with scenarios {
  with_files(() => {
    expect run_command("old.py old.py") == CommandResult { stdout: "No edits.\n" }
    expect run_command("old.py spaced.py") == CommandResult {
      stdout: "No edits.\n\nOnly the layout or comments changed in 1 statement.\n",
    }

    expect run_command("old.py new.py") == CommandResult {
      exit_code: 1,
      stdout: "old  new\n1    2    changed `30` to `60` in `limit = 60`\n",
    }
  })
}

test "trouble is reported with its file, and exits with 2" with scenarios {
  with_files(() => {
    expect run_command("old.py x")
      == CommandResult { exit_code: 2, stderr: "astdiff: x: no such file or folder\n" }
    expect run_command("broken.py old.py")
      == CommandResult { exit_code: 2, stderr: "astdiff: broken.py:2: '(' was never closed\n" }
    expect run_command("old.py").exit_code == 2
  })
}
