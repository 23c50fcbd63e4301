// When to compare stored files, and to delete them. How much of that work there is depends on what
// other clients have stored, and it slows the server enough for a client to measure. So it never
// follows the request that caused it, but waits for a time that the client can't predict.
import settings

// `main` gives this to the routes and the jobs.
pub data Delay { shortest: Duration }

pub const usual_delay = 30m

// A random time that's one to two delays after `now`.
pub fn time_after(now: Moment) -> Moment {
  shortest = settings.Given<Delay>.get().shortest
  now + shortest + Duration.from_ms(Random.below(shortest.ms() + 1))
}

test "the times are spread from one delay to two"
    with settings.Given = settings.give(Delay { shortest: usual_delay }) {
  now = Clock.now()
  waits = List.filled_by(200, _ => time_after(now) - now).sorted()
  expect 30m <= waits[0] < 33m and 40m < waits[100] < 50m and 57m < waits[199] <= 60m
}
