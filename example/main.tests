import system { FakeStdout }

const readme: [u8] = embed "../README.md"
const source: [u8] = embed "main.stet"

test "README.md shows this program, and what it prints" {
  var stdout = FakeStdout.new()
  with Console = edit stdout { expect main() == 0 }
  expect stdout.out.utf8_lossy() == "complete, with 10.5 s recorded, and ready\n"
  expect readme.contains("`{stdout.out.utf8_lossy().trim()}`")

  // A user imports the package by the name that they added it under.
  expect readme.contains(source.replace("import reeltape", "import atlas/reeltape"))
}
