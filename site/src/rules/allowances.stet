// How far the players may stray from a card. Ending a take and judging it both go by these.

// A take starts this many ticks before its example does, to catch anyone who comes in early.
pub const run_up = 30

// The slowest singing that's allowed for takes this many times as long as the example.
pub const slowest = 2

// A pace, given as how long the singing lasts as a percentage of the example.
pub type Stretch = Int where 50 <= it <= 100 * slowest

// The proofs about any pace rely on this: it's every pace from double speed to half.
claim every percent in 50..=200 { Stretch.of(percent) is not none }

// Nobody hears a slip of this many ticks, so it costs nothing.
pub const grace = 3

// A move that's more than this many ticks from its cue counts the same as one that's missing.
pub const reach = 25
