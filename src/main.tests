// These tests run the real main on a simulated machine.
import server/scenarios { CommandResult, main_host, run_command, write_file }

fn with_files(scene: fn()) {
  files: List<(Str, [u8])> = [
    ("old.py", "limit = 30\n"),
    ("spaced.py", "limit=(30)  # seconds\n"),
    ("new.py", "\nlimit = 60\n"),
    ("broken.py", "limit = 30\nf(\n"),
  ]

  scenarios.run(main, autostart: false, files: files, scene)
}

test "the exit code says whether there are edits" with scenarios {
  with_files(() => {
    expect run_command("old.py old.py") == CommandResult { stdout: "No edits.\n" }
    expect run_command("old.py spaced.py") == CommandResult {
      stdout: "No edits.\n\nOnly the layout or comments changed in 1 statement.\n",
    }

    expect run_command("old.py new.py") == CommandResult {
      exit_code: 1,
      stdout: "old  new\n1    2    changed `30` to `60` in `limit = 60`\n",
    }
  })
}

test "trouble is reported with its file, and exits with 2" with scenarios {
  with_files(() => {
    expect run_command("old.py x")
      == CommandResult { exit_code: 2, stderr: "astdiff: x: no such file or folder\n" }
    expect run_command("broken.py old.py")
      == CommandResult { exit_code: 2, stderr: "astdiff: broken.py:2: '(' was never closed\n" }
    expect run_command("old.py").exit_code == 2
  })
}

test "in folders, only Python files outside hidden subfolders are compared" with scenarios {
  files: List<(Str, [u8])> = [
    ("old/style.py", "SIZES = [1,2]\n"),
    ("old/notes.txt", "one\n"),
    ("old/.cache/x.py", "A = 1\n"),
    ("old/deep/.git/more/x.py", "A = 1\n"),
    ("new/style.py", "SIZES = [1, 2]\n"),
    ("new/notes.txt", "two\n"),
    ("new/.cache/x.py", "A = 2\n"),
    (".more/.a.py", ""),
    (".more/b.py/c.py", ""),
    (".more/style.py", "SIZES = [1,2]\n"),
  ]

  scenarios.run(main, autostart: false, files: files, () => {
    expect run_command("old new") == CommandResult {
      stdout: "No edits.\n\nOnly the layout or comments changed in 1 statement.\n",
    }

    expect run_command("old .more")
      == CommandResult { exit_code: 1, stdout: "=== .a.py (added)\n\n=== b.py/c.py (added)\n" }
  })
}

fn with_folders(scene: fn()) {
  files: List<(Str, [u8])> = [
    ("old/bad.py", "x = 1\n"),
    ("old/good.py", "y = 1\n"),
    ("old/sub/same.py", "z = 1\n"),
    ("new/bad.py", "x = (\n"),
    ("new/good.py", "y = 2\n"),
    ("new/sub/same.py", "z = 1\n"),
  ]

  scenarios.run(main, autostart: false, files: files, scene)
}

const good_section = "=== good.py\nold  new\n1    1    changed `1` to `2` in `y = 2`\n"
const bad_message = "astdiff: new/bad.py:1: '(' was never closed\n"

test "the rest of a folder is compared in spite of trouble" with scenarios {
  with_folders(() => {
    expect run_command(each("old new", "old/ new/"))
      == CommandResult { exit_code: 2, stdout: good_section, stderr: bad_message }
    expect run_command("new new") == CommandResult { stdout: "No edits.\n" }
  })
}

test "what can't be read is named, and isn't taken for deleted" with scenarios {
  with_folders(() => {
    path = each("old/sub", "new/sub", "new/sub/same.py")
    main_host().edit_disk((edit fake) => fake.denied = [path])
    expect run_command("old new") == CommandResult {
      exit_code: 2,
      stdout: good_section,
      stderr: "{bad_message}astdiff: {path}: access is denied\n",
    }
  })
}

test "a folder can only be compared with a folder" with scenarios {
  with_folders(() => {
    expect run_command(each("old new/good.py", "new/good.py old"))
      == CommandResult { exit_code: 2, stderr: "astdiff: new/good.py: it isn't a folder\n" }
    expect run_command("old x")
      == CommandResult { exit_code: 2, stderr: "astdiff: x: no such file or folder\n" }
  })
}

test "--only takes in a subfolder by its whole name" with scenarios {
  files: List<(Str, [u8])> = [
    ("old/pkg/a.py", "A = 1\n"),
    ("new/pkg/a.py", "A = 2\n"),
    ("old/pkg/sub/b.py", "B = 3\n"),
    ("new/pkg/sub/b.py", "B = 4\n"),
    ("old/pkg2/c.py", "C = 5\n"),
    ("new/pkg2/c.py", "C = 6\n"),
    ("old/pkg.py", "D = 7\n"),
    ("new/pkg.py", "D = 8\n"),
    ("old/lib/pkg/e.py", "E = 9\n"),
    ("new/lib/pkg/e.py", "E = 10\n"),
  ]

  scenarios.run(main, autostart: false, files: files, () => {
    expect run_command("--only pkg old new") == CommandResult {
      exit_code: 1,
      stdout: """
        === pkg/a.py
        old  new
        1    1    changed `1` to `2` in `A = 2`

        === pkg/sub/b.py
        old  new
        1    1    changed `3` to `4` in `B = 4`

        """,
    }
  })
}

test "--only can be given several times, in any order" with scenarios {
  files: List<(Str, [u8])> = [
    ("old/cli.py", "A = 1\n"),
    ("new/cli.py", "A = 2\n"),
    ("old/db.py", "B = 3\n"),
    ("new/db.py", "B = 4\n"),
    ("old/web/views.py", "C = 5\n"),
    ("new/web/views.py", "C = 6\n"),
  ]

  scenarios.run(main, autostart: false, files: files, () => {
    expect run_command(
      each(
        "--only web/ --only ./cli.py --only web/views.py old new",
        "old new --only web/views.py --only cli.py --only web",
      )
    )
      == CommandResult {
        exit_code: 1,
        stdout: """
          === cli.py
          old  new
          1    1    changed `1` to `2` in `A = 2`

          === web/views.py
          old  new
          1    1    changed `5` to `6` in `C = 6`

          """,
      }
  })
}

test "with --only, the exit code and the count of reformatted statements are about the part"
    with scenarios {
  files: List<(Str, [u8])> = [
    ("old/pkg/a.py", "A = 'x'\n"),
    ("new/pkg/a.py", "A = \"x\"\n"),
    ("old/other.py", "B = 1\nC = 'y'\nD = 'z'\n"),
    ("new/other.py", "B = 2\nC = \"y\"\nD = \"z\"\n"),
    ("new/extra.py", "E = 5\n"),
  ]

  scenarios.run(main, autostart: false, files: files, () => {
    expect run_command("--only pkg old new") == CommandResult {
      stdout: """
        No edits.

        Only the layout or comments changed in 1 statement.

        """,
    }
  })
}

test "--only takes in a path that just one of the folders has" with scenarios {
  files: List<(Str, [u8])> = [
    ("new/fresh/a.py", "import os\n"),
    ("old/gone.py", "LIMIT = 3\n"),
    ("old/other.py", "B = 1\n"),
    ("new/other.py", "B = 2\n"),
  ]

  scenarios.run(main, autostart: false, files: files, () => {
    expect run_command("--only fresh --only gone.py old new") == CommandResult {
      exit_code: 1,
      stdout: """
        === fresh/a.py (added)
        old  new
        (1)  1    inserted `import os`

        === gone.py (deleted)
        old  new
        1    (1)  deleted `LIMIT = 3`

        """,
    }
  })
}

test "moves and renames inside the part read as they do without --only" with scenarios {
  files: List<(Str, [u8])> = [
    (
      "old/pkg/util.py",
      "def load(path):\n    return open(path).read()\n\ndef clean(text):\n    return text.strip()[:80]\n",
    ),
    ("new/pkg/util.py", "def read_text(path):\n    return open(path).read()\n"),
    ("old/pkg/text.py", "WIDTH = 80\n"),
    ("new/pkg/text.py", "WIDTH = 80\n\ndef clean(text):\n    return text.strip()[:80]\n"),
    ("old/pkg/cli.py", "from pkg.util import load\n\nprint(load('a'))\n"),
    ("new/pkg/cli.py", "from pkg.util import read_text\n\nprint(read_text('a'))\n"),
    ("old/other.py", "B = 1\n"),
    ("new/other.py", "B = 2\n"),
  ]

  scenarios.run(main, autostart: false, files: files, () => {
    expect run_command("--only pkg old new") == CommandResult {
      exit_code: 1,
      stdout: """
        === pkg/text.py
        old              new
        pkg/util.py:4-5  3-4  moved function `clean` from pkg/util.py

        === pkg/util.py
        old  new
        1    1    renamed function `load` to `read_text`; also in pkg/cli.py (old lines 1, 3; new lines 1, 3)

        """,
    }
  })
}

test "a file outside the part that can't be parsed isn't trouble" with scenarios {
  files: List<(Str, [u8])> = [
    ("old/pkg/a.py", "A = 1\n"),
    ("new/pkg/a.py", "A = 2\n"),
    ("old/legacy/b.py", "print 'a'\n"),
    ("new/legacy/b.py", "print 'b'\n"),
  ]

  scenarios.run(main, autostart: false, files: files, () => {
    expect run_command("--only pkg old new") == CommandResult {
      exit_code: 1,
      stdout: """
        === pkg/a.py
        old  new
        1    1    changed `1` to `2` in `A = 2`

        """,
    }
  })
}

test "trouble only counts in the part, or in a subfolder that the part is under" with scenarios {
  with_folders(() => {
    expect run_command("--only bad.py --only good.py old new")
      == CommandResult { exit_code: 2, stdout: good_section, stderr: bad_message }

    path = each("old/sub", "new/sub", "new/sub/same.py")
    main_host().edit_disk((edit fake) => fake.denied = [path])
    expect run_command("--only good.py old new")
      == CommandResult { exit_code: 1, stdout: good_section }
    expect run_command("--only good.py --only {each("sub", "sub/same.py")} old new")
      == CommandResult {
        exit_code: 2,
        stdout: good_section,
        stderr: "astdiff: {path}: access is denied\n",
      }
  })
}

fn slip_message(path: Str) -> Text { "astdiff: --only \"{path}\" takes in no file to compare\n" }

test "each --only path that takes in no file is named, and nothing else is printed" with scenarios {
  with_folders(() => {
    for path in ["old/notes.txt", "old/docs/notes.txt", "old/.cache/x.py"] { write_file(path, "") }
    slip = each("sbu", "su", "good", "", "/", "old/good.py", "notes.txt", "docs", ".cache")
    expect run_command("{each("", "--only sub", "--only .")} --only={slip} old new")
      == CommandResult { exit_code: 2, stderr: slip_message(slip) }
  })
}

test "mistyped --only paths are named once each, whatever their order" with scenarios {
  with_folders(() => {
    expect run_command("--only y --only x --only y old new")
      == CommandResult { exit_code: 2, stderr: slip_message("x") + slip_message("y") }
  })
}

test "--only . is never taken for mistyped, even if there's nothing to compare" with scenarios {
  files: List<(Str, [u8])> = [("old/a.txt", "one"), ("new/a.txt", "two")]
  scenarios.run(main, autostart: false, files: files, () => {
    expect run_command("--only . old new") == CommandResult { stdout: "No edits.\n" }
    expect run_command("--only pkg old new")
      == CommandResult { exit_code: 2, stderr: slip_message("pkg") }
  })
}

test "--only is refused for two files" with scenarios {
  with_folders(() => {
    expect run_command("--only {each("good.py", ".")} old/good.py new/good.py")
      == CommandResult { exit_code: 2, stderr: "astdiff: --only is for folders\n" }
  })
}
