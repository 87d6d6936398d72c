#!/bin/sh
# Tests the output and exit codes of the built program, $PROGRAM. It runs in an empty folder.
set -eu

# Runs a command, saves what it prints in the files out and err, and checks its exit code.
expect_exit() {
  expected_code=$1
  shift
  code=0
  "$@" > out 2> err || code=$?
  if [ "$code" != "$expected_code" ]; then
    echo "$*: expected exit code $expected_code, but got $code: $(cat err)"
    exit 1
  fi
}

expect_text() {
  grep -qF -- "$2" "$1" || { echo "expected '$2' in $1, but got: $(cat "$1")"; exit 1; }
}

printf 'limit = 30\n' > old.py
printf 'limit=(30)  # seconds\n' > spaced.py
printf 'limit = 60\n' > new.py
expect_exit 0 "$PROGRAM" old.py spaced.py
expect_text out 'No edits'

expect_exit 1 "$PROGRAM" old.py new.py

# The demos print what README.md shows, up to the blank line before its next paragraph.
project=$(dirname "$0")/..
expect_demo() {
  option=${3:+--only $3 }
  expect_exit 1 "$PROGRAM" $option "$project/demo/$1" "$project/demo/$2"
  sed -n "\|astdiff ${option}demo/$1|,/^[^ ]/p" "$project/README.md" | sed '1d; $d' | sed '$d; s/^    //' | diff - out
}

expect_demo old.py new.py
expect_demo v1 v2
expect_demo v1 v2 util.py

expect_exit 2 "$PROGRAM" old.py missing
expect_text err 'no such file or folder'

# Links to files are followed, even out of the folder. Links to subfolders aren't.
mkdir left right elsewhere
cp old.py left/a.py
cp old.py elsewhere/b.py
ln -s "$PWD/new.py" right/a.py
ln -s ../elsewhere right/linked
ln -s ../elsewhere right/linked.py
expect_exit 1 "$PROGRAM" left right
printf '=== a.py\nold  new\n1    1    changed `30` to `60` in `limit = 60`\n' > expected
diff expected out

ln -s missing right/broken.py
mkfifo right/pipe.py
expect_exit 2 "$PROGRAM" left right
diff expected out
expect_text err 'right/broken.py: no such file or folder'
expect_text err 'right/pipe.py: '

# Outside the part, they aren't trouble.
expect_exit 1 "$PROGRAM" --only a.py left right
diff expected out
diff /dev/null err

expect_exit 0 "$PROGRAM" --help
expect_text out usage
expect_text out '--only PATH'
