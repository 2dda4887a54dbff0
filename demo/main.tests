import system { FakeLog, FakeStdout }

test "each claim is paid or held, with its reasons" {
  var stdout = FakeStdout.new()
  code = with Console = edit stdout, Log = FakeLog.new() { main() }
  expect code == 0
  expect stdout.out.utf8_lossy() == """
    held(4)
      by the rule "no such policy"
        from filed(Claim \{ id: 4, policy: 99, dollars: 120, day: 40 })
        and no policy whose id equals(99)
      by the rule "hold what's flagged"
        from flagged(4, no_policy)
    held(3)
      by the rule "more than the cover"
        from filed(Claim \{ id: 3, policy: 71, dollars: 9000, day: 31 })
        from policy(Policy \{ id: 71, cover: 2000 })
        and no paid whose id equals(3)
        with spent 0
      by the rule "hold what's flagged"
        from flagged(3, over_cover)
    held(2)
      by the rule "second claim in a month"
        from filed(Claim \{ id: 2, policy: 70, dollars: 950, day: 24 })
        from filed(Claim \{ id: 1, policy: 70, dollars: 800, day: 10 })
        and no inspected whose id equals(2)
      by the rule "hold what's flagged"
        from flagged(2, soon_after_another)
    paid(Payment \{ claim: 1, policy: 70, dollars: 800 })
      by the rule "pay the rest"
        from filed(Claim \{ id: 1, policy: 70, dollars: 800, day: 10 })
        from policy(Policy \{ id: 70, cover: 5000 })
        and no flagged whose id equals(1)
        and no paid whose id equals(1)
        with spent 0
    paid(Payment \{ claim: 5, policy: 70, dollars: 3000 })
      by the rule "pay the rest"
        from filed(Claim \{ id: 1, policy: 70, dollars: 800, day: 10 })
        from policy(Policy \{ id: 70, cover: 5000 })
        and no flagged whose id equals(1)
        and no paid whose id equals(1)
        with spent 0
      by the rule "pay the rest"
        from filed(Claim \{ id: 5, policy: 70, dollars: 3000, day: 100 })
        from policy(Policy \{ id: 70, cover: 5000 })
        and no flagged whose id equals(5)
        and no paid whose id equals(5)
        with spent 800
          from paid(Payment \{ claim: 1, policy: 70, dollars: 800 })
    held(6)
      by the rule "pay the rest"
        from filed(Claim \{ id: 1, policy: 70, dollars: 800, day: 10 })
        from policy(Policy \{ id: 70, cover: 5000 })
        and no flagged whose id equals(1)
        and no paid whose id equals(1)
        with spent 0
      by the rule "pay the rest"
        from filed(Claim \{ id: 5, policy: 70, dollars: 3000, day: 100 })
        from policy(Policy \{ id: 70, cover: 5000 })
        and no flagged whose id equals(5)
        and no paid whose id equals(5)
        with spent 800
          from paid(Payment \{ claim: 1, policy: 70, dollars: 800 })
      by the rule "more than the cover"
        from filed(Claim \{ id: 6, policy: 70, dollars: 3000, day: 200 })
        from policy(Policy \{ id: 70, cover: 5000 })
        and no paid whose id equals(6)
        with spent 3800
          from paid(Payment \{ claim: 1, policy: 70, dollars: 800 })
          from paid(Payment \{ claim: 5, policy: 70, dollars: 3000 })
      by the rule "hold what's flagged"
        from flagged(6, over_cover)

    """
}

// The claims are far enough apart that only the cover can hold one.
fn screen(cover: Int, sums: [Int], runs_between: Bool) -> List<Record> {
  var engine = Engine.new(screening_rules(), passes)
  engine.add(:policy(Policy { id: 70, cover }), passes)
  for id, dollars in sums {
    engine.add(:filed(Claim { id, policy: 70, dollars, day: 100 * id }), passes)
    if runs_between { expect engine.run(1_000, passes, act) == :finished }
  }

  expect engine.run(1_000, passes, act) == :finished
  engine.facts().filter(record => record is :held(_) | :paid(_))
}

test "only one of three claims of 3,000 is paid from a cover of 5,000" {
  expect screen(5_000, [3_000, 3_000, 3_000], each(false, true))
    == [:paid(Payment { claim: 0, policy: 70, dollars: 3_000 }), :held(1), :held(2)]
}

test "each claim is paid or held, and the payments stay within the cover" (
  cover: u8,
  sums: [u8; 6],
) {
  outcomes = screen(cover, sums.map(dollars => Int(dollars)), each(false, true))
  expect outcomes.size == sums.size
  expect outcomes.sum(record => if record is :paid(payment) { payment.dollars } else { 0 }) <= cover
}
