import system { FakeLog, FakeStdout }

test "the form is read back to the guest and to the staff" {
  var stdout = FakeStdout.new()
  with Console = edit stdout, Log = FakeLog.new() { main() }
  expect stdout.out.utf8_lossy().trim_end() == """
    Please check:
      You need one room.
      You want a double room.
      You arrive on May 5.
      You will pay by card.
      You have never stayed with us.
      Don't you want breakfast? yes
    For the front desk:
      She needs one room.
      She wants a double room.
      She arrives on May 5.
      She will pay by card.
      She has never stayed with us.
      Don't you want breakfast? yes
      Still to ask: Do you have any allergies?
    """
}
