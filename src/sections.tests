test "a text that leaves a file out fails the check" {
  text = "=== a b.py (moved from c.py)\n"
  expect names_all(text, ["a b.py", "c.py"]) and not names_all(text, ["c.py", "d.py"])
}
