import system { FakeLog, FakeStdout }

test "each claim is paid or held, with its reasons" {
  var stdout = FakeStdout.new()
  code = with Console = edit stdout, Log = FakeLog.new() { main() }
  expect code == 0
  expect stdout.out.utf8_lossy() == """
    held(4)
      by the rule "no such policy"
        from filed(Claim \{ id: 4, policy: 99, dollars: 120, day: 40 })
        and no policy whose id equals(99)
      by the rule "hold what's flagged"
        from flagged(4, no_policy)
    held(3)
      by the rule "more than the cover"
        from filed(Claim \{ id: 3, policy: 71, dollars: 9000, day: 31 })
        from policy(Policy \{ id: 71, cover: 2000 })
      by the rule "hold what's flagged"
        from flagged(3, over_cover)
    held(2)
      by the rule "second claim in a month"
        from filed(Claim \{ id: 2, policy: 70, dollars: 950, day: 24 })
        from filed(Claim \{ id: 1, policy: 70, dollars: 800, day: 10 })
        and no inspected whose id equals(2)
      by the rule "hold what's flagged"
        from flagged(2, soon_after_another)
    paid(1)
      by the rule "pay the rest"
        from filed(Claim \{ id: 1, policy: 70, dollars: 800, day: 10 })
        and no flagged whose id equals(1)

    """
}
