import system { FakeEnv, FakeLog, FakeStdout }

fn run(arguments: [Text]) -> (u8, Text) {
  var stdout = FakeStdout.new()
  env = FakeEnv { arguments: copy arguments, trusts_arguments: true }
  code = with Console = edit stdout, Log = FakeLog.new(), Env = take env { main() }
  (code, stdout.out.utf8_lossy())
}

test "nine clubs take eleven bars, with or without a focus" {
  (code, svg) = run(each([], ["NATO"]))
  expect code == 0 and svg.count("rx='3'") == 11
  expect svg.contains("36 countries shown, 0 omitted")
}

test "an unknown club is refused" { expect run(["Hansa"]) == (2, "") }

test "with a most number of columns, the rest is a band with pieces that aren't drawn as bars" {
  (code, svg) = run(["--max-columns", "3"])
  expect code == 0 and svg.count("fill=\"#f1f2f5\"") == 3
  expect svg.contains("17 countries shown, 19 omitted") and svg.contains(">+19<")
  expect svg.count("rx='3'") == 5 and svg.count("fill-opacity") == 8
  expect clubs().all(set => svg.contains(">{set.name.text}<"))
}

test "the focus keeps its bar under any most number of columns" {
  (code, svg) = run(["EFTA", "--max-columns", "{each(1..=16)}"])

  // EFTA has two combinations of two countries, and this one has the lower lot.
  expect code == 0 and svg.contains("<title>CH LI<")
}

test "there's no band if nothing is omitted" {
  expect run(["--max-columns", "99"]) == run([]) and not run([]).1.contains("dasharray")
}

test "a most number of columns that's under 1, or isn't a number, is refused" {
  expect run(["--max-columns", each("0", "-1", "few")]) == (2, "")
}
