import system { FakeLog, FakeStdout }

with Stdout, Console = FakeStdout.new(), Log = FakeLog.new()

const readme: [u8] = embed "../README.md"
const source: [u8] = embed "first.stet"

test "README.md shows this example, and just what it prints" {
  expect simulate(only: [], main) == 0

  expect Stdout.out.utf8()
    == "0: tower 17, 6 packets, 3081 bytes\n60: tower 4, 2 packets, 160 bytes\n"
  expect Log.lines.size == 2 and Log.lines.all(line => line.contains("time 86405"))

  shown = source.replace("import heavykeys", "import acme/heavykeys")
  expect readme.contains(concat(["```stet\n", shown, "```\n```text\n", Stdout.out, "```\n"]))
}
