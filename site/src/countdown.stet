// The time that's left in a round, by this device's clock. Nothing happens when it runs out.

pub view Countdown(ends: Moment) {
  var now = Clock.now()
  live seconds = (ends - @now).ms().ceil_div(1000)

  task tick {
    restart on ends

    loop {
      @now = Clock.now()
      if @now >= ends { break }
      await sleep(min(1s, ends - @now))  // So it never shows time left once there's none.
    }
  }

  <span class="countdown" role="timer">
    if @seconds > 0 { "{@seconds / 60}:{(@seconds % 60).zero_pad(2)} left" } else { "Time's up" }
  </span>
}
