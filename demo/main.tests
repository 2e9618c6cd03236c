import system { FakeEnv, FakeLog, FakeStdout }

fn run(arguments: [Text]) -> (u8, Text) {
  var stdout = FakeStdout.new()
  env = FakeEnv { arguments: copy arguments, trusts_arguments: true }
  code = with Console = edit stdout, Log = FakeLog.new(), Env = take env { main() }
  (code, stdout.out.utf8_lossy())
}

test "nine clubs take eleven bars, with or without a focus" {
  (code, svg) = run(each([], ["NATO"]))
  expect code == 0 and svg.count("rx='3'") == 11
  expect svg.contains("36 countries shown, 0 omitted")
}

test "an unknown club is refused" { expect run(["Hansa"]) == (2, "") }
