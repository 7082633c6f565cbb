// The alert levels, and what it takes to move between them.

// From the lowest to the highest.
pub type Level = normal | advisory | watch | warning

pub fn Level.is_below(self, other: Level) -> Bool { Int(self) < Int(other) }

expect Level.normal.is_below(:advisory) and Level.advisory.is_below(:watch)
expect Level.watch.is_below(:warning) and not Level.watch.is_below(:watch)

pub type Quorum = Int where it >= 1

pub data Policy { quorum: Quorum, quiet_period: Duration, scientists: Set<Text> }

// The quiet period is the stretch of time that ends now. Unrest that's dated a little ahead of our
// clock is inside it too.
pub fn Policy.is_quiet(self, last_unrest: Moment?, now: Moment) -> Bool {
  claim result
    == not (last_unrest is some(last) and now.micros() < last.micros() + @quiet_period.micros())

  unrest = last_unrest else return true
  now - unrest >= @quiet_period
}

// Returns when the quiet period will be over, or none if it already is.
pub fn Policy.blocked_until(self, last_unrest: Moment?, now: Moment) -> Moment? {
  if @is_quiet(last_unrest, now) { none } else { (try last_unrest) + @quiet_period }
}
