import system { FakeLog, FakeStdout }

test "each mishap has the result that its caption leads up to" {
  var stdout = FakeStdout.new()
  expect (with Console = edit stdout, Log = FakeLog.new() { main() }) == 0
  expect stdout.out.contains("pack 114: metal")
  expect stdout.out.contains("out of balance.\n  balanced\n  packs 155 to 184: pass")
  expect stdout.out.contains("packs 188 to 191: unreadable(incomplete)")
  expect stdout.out.contains("pack 195: unreadable(overloaded)")
  expect stdout.out.contains("packs 196 to 253: unreadable(weak)")
  expect stdout.out.contains("HOLD packs 54 to 256: missed(stainless)")
  expect stdout.out.contains("packs 325 to 439: pass\n  product_turned\n  packs 440 to 454: pass")
  expect stdout.out.contains("shrimp at 72.4 degrees, driver at 72.3")
  expect stdout.out.contains("mislaid.\n  pack 638: test_piece(ferrous, found)\nThe test is")
  expect stdout.out.contains("carries on.\n  packs 639 to 648: pass\nThe piece turns up")
  expect stdout.out.ends_with("test_succeeded\n")
}
