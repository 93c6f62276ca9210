// Shows its children until a deadline, by the reader's clock, even in a tab that's left open. If
// the deadline can change, make that its key.
pub view Until(deadline: Moment, children: view()) {
  var now = Clock.now()

  // A timer stops while the computer sleeps, so this reads the clock again each minute.
  task follow_clock {
    while @now < deadline {
      await sleep(min(1m, deadline - @now))
      @now = Clock.now()
    }
  }

  if @now < deadline { children() }
}
