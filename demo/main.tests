import system { FakeLog, FakeStdout }

test "the demo finds the order's two dangerous pairs" {
  var stdout = FakeStdout.new()
  code = with Console = edit stdout, Log = FakeLog.new() { main() }
  expect code == 0
  expect stdout.out.utf8_lossy().ends_with("""
    To protect ship with forget_address: status, address
    To protect refund with refund: refunded_cents

    """)
}
