// The time of day. It's a port of our own, since a test can't otherwise set a page's clock.
pub port Device {
  now() -> Moment
}

pub data ThisDevice {}

pub ThisDevice is Device {
  fn now(self) -> Moment { Clock.now() }
}
