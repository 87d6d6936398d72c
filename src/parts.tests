const paths: List<Text> = [
  ".a.py", "lib/pkg/a.py", "pkg.py", "pkg/a.py", "pkg/sub/a.py", "pkg2/a.py",
]

fn taken_in(typed: [Text]) -> List<Text> {
  paths.filter(path => Part { paths: typed }.takes_in(path))
}

test "a path goes by whole names, and its ./ and last / make no difference" {
  expect taken_in([each("pkg", "./pkg", "pkg/", "././pkg//")]) == ["pkg/a.py", "pkg/sub/a.py"]
  expect taken_in([each("pkg.py", "./pkg.py/")]) == ["pkg.py"]
  expect taken_in([".a.py"]) == [".a.py"]
}

test "a dot takes in everything, and so does a part with no paths" {
  expect taken_in([each(".", "./", "./.")]) == paths and taken_in([]) == paths
}

test "what isn't the start of a relative path takes in nothing" {
  expect taken_in([each("", "/", "/pkg", "..", "pkg/..", "pkg//sub", "pk", "pk*", "a.py")]) == []
}

test "several paths take in all that any of them does" {
  expect taken_in(["pkg/sub", "pkg.py", "pkg"]) == ["pkg.py", "pkg/a.py", "pkg/sub/a.py"]
}
