// Sums up how early or late a player was, for the words beside their ribbon.
import ./allowances { grace }
import ./phrase { tick_ms }

// A part's timing over a whole take. `uneven` is early in some places and late in others.
pub type Timing = unanswered | on_time | led(ms: Int) | lagged(ms: Int) | uneven

// `late` has the milliseconds by which the player was late at each cue that counts.
pub fn timing(late: [Int]) -> Timing {
  // Nobody is blamed for something that they never did, or for more than they ever did.
  claim if result is :led(blamed) { blamed > 60 and late.any(ms => ms <= -blamed) }
  claim if result is :lagged(blamed) { blamed > 60 and late.any(ms => ms >= blamed) }

  // Someone who's always more than 60 ms early is said to have led, and likewise for late.
  claim if not late.is_empty() and late.all(ms => ms < -60) { result is :led(_) }
  claim if not late.is_empty() and late.all(ms => ms > 60) { result is :lagged(_) }

  // Someone who's always within 60 ms is on time, and someone who never is isn't.
  claim (result == :unanswered) == late.is_empty()
  claim if not late.is_empty() and late.all(ms => ms.abs() <= 60) { result == :on_time }
  claim if late.all(ms => ms.abs() > 60) { result != :on_time }

  if late.is_empty() { return :unanswered }
  allowed_ms = grace * tick_ms
  mean_ms = late.sum() / late.size
  if mean_ms < -allowed_ms { return :led(-mean_ms) }
  if mean_ms > allowed_ms { return :lagged(mean_ms) }
  if late.sum(ms => ms.abs()) / late.size > allowed_ms { :uneven } else { :on_time }
}
