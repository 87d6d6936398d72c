// These tests run the real main on a simulated machine.
import server/scenarios { CommandResult, main_host, run_command }

fn with_files(scene: fn()) {
  files: List<(Str, [u8])> = [
    ("old.py", "limit = 30\n"),
    ("spaced.py", "limit=(30)  # seconds\n"),
    ("new.py", "\nlimit = 60\n"),
    ("broken.py", "limit = 30\nf(\n"),
  ]

  scenarios.run(main, autostart: false, files: files, scene)
}

test "the exit code says whether there are edits" with scenarios {
  with_files(() => {
    expect run_command("old.py old.py") == CommandResult { stdout: "No edits.\n" }
    expect run_command("old.py spaced.py") == CommandResult {
      stdout: "No edits.\n\nOnly the layout or comments changed in 1 statement.\n",
    }

    expect run_command("old.py new.py") == CommandResult {
      exit_code: 1,
      stdout: "old  new\n1    2    changed `30` to `60` in `limit = 60`\n",
    }
  })
}

test "trouble is reported with its file, and exits with 2" with scenarios {
  with_files(() => {
    expect run_command("old.py x")
      == CommandResult { exit_code: 2, stderr: "astdiff: x: no such file or folder\n" }
    expect run_command("broken.py old.py")
      == CommandResult { exit_code: 2, stderr: "astdiff: broken.py:2: '(' was never closed\n" }
    expect run_command("old.py").exit_code == 2
  })
}

test "in folders, only Python files outside hidden subfolders are compared" with scenarios {
  files: List<(Str, [u8])> = [
    ("old/style.py", "SIZES = [1,2]\n"),
    ("old/notes.txt", "one\n"),
    ("old/.cache/x.py", "A = 1\n"),
    ("old/deep/.git/more/x.py", "A = 1\n"),
    ("new/style.py", "SIZES = [1, 2]\n"),
    ("new/notes.txt", "two\n"),
    ("new/.cache/x.py", "A = 2\n"),
    (".more/.a.py", ""),
    (".more/b.py/c.py", ""),
    (".more/style.py", "SIZES = [1,2]\n"),
  ]

  scenarios.run(main, autostart: false, files: files, () => {
    expect run_command("old new") == CommandResult {
      stdout: "No edits.\n\nOnly the layout or comments changed in 1 statement.\n",
    }

    expect run_command("old .more")
      == CommandResult { exit_code: 1, stdout: "=== .a.py (added)\n\n=== b.py/c.py (added)\n" }
  })
}

fn with_folders(scene: fn()) {
  files: List<(Str, [u8])> = [
    ("old/bad.py", "x = 1\n"),
    ("old/good.py", "y = 1\n"),
    ("old/sub/same.py", "z = 1\n"),
    ("new/bad.py", "x = (\n"),
    ("new/good.py", "y = 2\n"),
    ("new/sub/same.py", "z = 1\n"),
  ]

  scenarios.run(main, autostart: false, files: files, scene)
}

const good_section = "=== good.py\nold  new\n1    1    changed `1` to `2` in `y = 2`\n"
const bad_message = "astdiff: new/bad.py:1: '(' was never closed\n"

test "the rest of a folder is compared in spite of trouble" with scenarios {
  with_folders(() => {
    expect run_command(each("old new", "old/ new/"))
      == CommandResult { exit_code: 2, stdout: good_section, stderr: bad_message }
    expect run_command("new new") == CommandResult { stdout: "No edits.\n" }
  })
}

test "what can't be read is named, and isn't taken for deleted" with scenarios {
  with_folders(() => {
    path = each("old/sub", "new/sub", "new/sub/same.py")
    main_host().edit_disk((edit fake) => fake.denied = [path])
    expect run_command("old new") == CommandResult {
      exit_code: 2,
      stdout: good_section,
      stderr: "{bad_message}astdiff: {path}: access is denied\n",
    }
  })
}

test "a folder can only be compared with a folder" with scenarios {
  with_folders(() => {
    expect run_command(each("old new/good.py", "new/good.py old"))
      == CommandResult { exit_code: 2, stderr: "astdiff: new/good.py: it isn't a folder\n" }
    expect run_command("old x")
      == CommandResult { exit_code: 2, stderr: "astdiff: x: no such file or folder\n" }
  })
}
