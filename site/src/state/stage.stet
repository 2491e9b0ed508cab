// What's happening on the stage, from one frame to the next.
import ../rules/allowances { run_up }
import ../rules/cards { Tempo }
import ../rules/deck { DeckCard, Refusal }
import ../rules/draft { Draft }
import ../rules/hands { Holder }
import ../rules/keymap { Control }
import ../rules/parts { Cast, Part, Player, Pose, Trio, accompany }
import ../rules/phrase { Phrase, pose_at, sounding, tick_ms }
import ../rules/recording { Recording }
import ../rules/take { Take }
import ../rules/verdict { Verdict }
import ../voice/body { Body }
import ./controls
import ./shelf

// While the stage is resting, the keys are free to play with.
pub type Act = resting | demonstrating | singing(Take) | recording(Recording) | replaying(Phrase)

// A demonstration starts this many ticks early, so that eyes can get to the puppet.
const drawn_breath = 20

// The count-in has three beats, and the last of them is the take's run-up.
const beats_in = 3

// Lining the ribbons up takes this long, so that they can be seen to move.
const lining_seconds = 0.8

pub var cast: Cast = Trio { breath: :person, pitch: :person, mouth: :person }
pub var card = DeckCard.built_in(:sigh)
pub var tempo = Tempo.natural
pub var act = Act.resting
pub var body = Body {}

// A new card that hasn't been kept yet. It takes the chosen card's place on the stage.
pub var draft: Draft? = none

// Why a card wasn't made. It's shown until the stage moves on.
pub var refusal: Refusal? = none

// The judgment of the latest take of this card.
pub var verdict: Verdict? = none

// How far that take has moved from where it was sung, at 0, to where it's lined up, at 1.
pub var lining = 0.0

// These are in milliseconds, on the clock that frames and events share.
var now = 0.0
var begun_at = 0.0

// The tick that the act began on. It's kept apart from the time, so that it can't be rounded down.
var first_tick = 0

pub live is_making = @draft is not none or @act is :recording(_)

pub live example: Phrase = if @is_making { @draft?.phrase else [] } else { @card.example(@tempo) }

// Whether a take or a recording is under way, or being counted in.
pub live is_performing = @act is :singing(_) | :recording(_)

// How far the act has got, in ticks.
pub live position = ticks_at(@now)

// What the singer is being told to do.
pub live pose: Pose = match @act {
  :resting => accompany(@cast, controls.pose)
  :demonstrating => pose_at(@example, whole(@position))
  :singing(attempt) => attempt.next_pose(controls.pose)
  :recording(recording) => recording.next_pose(controls.pose)
  :replaying(sung) => pose_at(sung, whole(@position))
}

// The number that's being counted, until the take or the recording begins.
pub live count: Int? = if @is_performing and whole(@position) < run_up {
  (run_up - whole(@position)).ceil_div(run_up)
} else {
  none
}

fn ticks_at(time: F64) -> F64 { F64(@first_tick) + (time - @begun_at) / F64(tick_ms) }

pub fn whole(ticks: F64) -> Int { ticks.floor().to_int_clamped() }

fn begin(next: Act, from_tick: Int) {
  @act = next
  @refusal = none
  @begun_at = @now
  @first_tick = from_tick
}

pub fn demonstrate() { begin(:demonstrating, -drawn_breath) }

fn count_in(next: Act) {
  @verdict = none
  @lining = 0.0
  begin(next, run_up - beats_in * run_up)
}

fn start_take() { count_in(:singing(Take(@example, @cast))) }

fn start_recording() { count_in(:recording(Recording(@draft, @cast))) }

// What the main button does.
pub fn start_performing() {
  if @is_making { start_recording() } else { start_take() }
}

// What Make a card does. The card itself comes later, if the draft is kept.
pub fn record_new_card() {
  if shelf.has_room { start_recording() } else { refuse(:full) }
}

pub fn refuse(reason: Refusal) { @refusal = reason }

pub fn discard() {
  @draft = none
  @refusal = none
  stop()
}

// Plays the latest take back, without the silence before and after it.
pub fn replay() {
  sung = @verdict?.attempt.sung else return
  span = sounding(sung) else return
  begin(:replaying(sung[..span.to]), span.from - drawn_breath)
}

pub fn stop() { @act = :resting }

pub fn interrupt() {
  controls.release_all()
  stop()
}

pub fn choose_card(chosen: DeckCard) {
  @card = chosen
  @draft = none
  @verdict = none
  demonstrate()
}

pub fn delete_card(id: Str) {
  shelf.delete(id)
  choose_card(:built_in(:sigh))
}

pub fn set_slow(is_slow: Bool) {
  @tempo = if is_slow { :slow } else { :natural }
  @verdict = none
  stop()
}

// A take or a recording that's under way is dropped, since its cast can't change.
pub fn seat(part: Part, player: Player) {
  if @cast.of(part) == player { return }
  @cast.of(part) = player
  if @is_performing { stop() }
}

// A key counts from the event's own time, so a slow screen doesn't make anyone late.
pub fn press(control: Control, holder: Holder, time: F64) {
  record_until(time)
  controls.press(control, holder)
}

pub fn release(control: Control, holder: Holder, time: F64) {
  record_until(time)
  controls.release(control, holder)
}

fn record_until(time: F64) {
  tick = whole(ticks_at(time))
  people = controls.pose
  if edit @act is :singing(attempt) { attempt.record_until(tick, people) }
  if edit @act is :recording(recording) { recording.record_until(tick, people) }
}

fn finish(judged: Verdict) {
  shelf.award(@card, judged)
  @verdict = judged
  @refusal = none
  stop()
}

fn show_draft(tidied: Draft) {
  @draft = tidied
  demonstrate()
}

fn advance() {
  record_until(@now)
  match @act {
    :resting => {}
    :demonstrating => if whole(@position) >= @example.size { stop() }
    :replaying(sung) => if whole(@position) >= sung.size { stop() }
    :singing(attempt) => if attempt.is_over() { finish(Verdict(attempt)) }
    :recording(recording) => if recording.is_over() { show_draft(recording.draft()) }
  }
}

task animate {
  loop {
    frame = await Window.next_frame()
    seconds = (frame - @now) / 1000.0
    @now = frame
    advance()
    @body.follow(@pose, seconds)
    if @verdict is not none { @lining = min(@lining + seconds / lining_seconds, 1.0) }
  }
}

// Another tab may delete the chosen card. That's no reason to lose a recording or a draft.
task leave_deleted_card {
  restart on shelf.cards

  if shelf.cards.has(@card) { return }
  @card = :built_in(:sigh)
  @verdict = none
  if not @is_making { stop() }
}

// A key that's let go in another window is never reported, and a hidden tab gets no frames. Either
// would leave the singer stuck on one note.
task stop_on_leaving {
  loop {
    await Window.wait_for(["blur", "visibilitychange"])
    interrupt()
  }
}
