// The state of the training screen, and every step in a round's life. A round is dealt, opens once
// its B has sounded, is answered, and gives way to the next. It can be dropped at any point.
import ./dice
import ./ladder { Answer }
import ./pitch { Pitch }
import ./profile { Recorded }
import ./round { Round, Side }
import ./saved
import ./session { session_length }
import ./speaker { Speaker }

pub var round = deal()

// This is none while the machine is stopped.
pub var side: Side? = none

// Where the listener is pointing, before they commit to it.
pub var pointed: Pitch? = none

// What this round's answer did to its band, and where it was counted.
pub var recorded: Recorded? = none
pub var is_exaggerated = false

// Whether this tab's latest answer was taken back.
pub var has_taken_back = false

// Whether another tab's change has dropped a round here, and B hasn't sounded since.
pub var was_overtaken = false

pub live scene = @side.map(it => @round.scene(it, @is_exaggerated, saved.settings.volume))

// An answer that's given in silence would spoil the chart.
pub live can_answer = @round.can_answer() and not speaker.is_silenced

pub live can_take_back = @recorded?.undo is some(undo) and saved.profile.can_take_back(undo)

pub live round_number = saved.profile.sessions.round_number(@recorded?.place)

// The session that this round's answer was the twentieth of.
pub live completed_session = if @recorded?.place.round == session_length {
  @recorded?.place.session
} else {
  none
}

fn deal() -> Round {
  // Changing a die, or rolling again until one suits, could tie a level to the fault.
  claim dice.roll.calls.size == 1 and last dice.roll returned rolled and result.dice == rolled

  Round(saved.profile, dice.roll(saved.settings))
}

pub fn listen_to(side: Side) {
  claim @round.dice == old @round.dice and @round.answer == old @round.answer
  claim @round.has_sounded == old @round.has_sounded
  claim if side == :faulty { @side == :faulty }

  if side == :guessed and @round.guess() is none { return }
  @side = side
}

// The speaker has just been asked for this round's B. The wait outlasts a switch to A, since B
// counts however briefly it sounded.
pub action open_once_sounded(asked: Round) {
  overlap if running

  claim before note_sounded(heard) { heard == asked and Speaker.outcome returned :sounded }

  if await Speaker.outcome() is :sounded { note_sounded(asked) }
}

// B has sounded, as it was in the round `asked`. That takes a moment, so the round may have gone.
fn note_sounded(asked: Round) {
  claim @round.has_sounded
    == (old @round.has_sounded or (asked.dice == @round.dice and asked.fault == @round.fault))

  if asked.dice != @round.dice or asked.fault != @round.fault { return }
  @round.note_sounded()
  @was_overtaken = false
}

pub fn stop() { @side = none }

pub fn point_at(pitch: Pitch) { @pointed = pitch }

pub fn exaggerate(is_on: Bool) { @is_exaggerated = is_on }

// The round is answered, and so shows its fault, only once the answer has been recorded.
pub fn answer(guess: Pitch?) {
  spec hidden = old @round.fault
  spec meant = Answer { truth: hidden.pitch, strength: hidden.strength, guess }
  claim if old @can_answer {
    if @recorded is none { not @round.has_sounded } else { @round.answer == meant }
  }

  if not @can_answer { return }
  var answered = @round
  given = answered.settle(guess) else return
  match saved.record(@round.dice.kind, @round.dice.band, given, @round.strengths) {
    :overtaken => drop_overtaken_round()
    :recorded(effects) => {
      @round = answered
      @pointed = guess
      @recorded = effects
      @has_taken_back = false
    }
  }
}

// The fault has been shown, so its round is dropped, and not opened again.
pub fn take_back() {
  undo = @recorded?.undo else return
  if not saved.take_back(undo) { return }
  @has_taken_back = true
  next_round()
}

// The round goes too, since it was dealt from the ladders that are erased.
pub fn start_over() {
  claim @round.answer is none and not @round.has_sounded

  saved.erase()
  next_round()
}

// A round begins on the healthy side, so that the ear has something to compare with.
pub fn next_round() {
  claim last deal returned dealt and identical(@round, dealt)
  claim @round.answer is none and not @round.has_sounded and @recorded is none

  @round = deal()
  @pointed = none
  @recorded = none
  @is_exaggerated = false
  if @side is not none { @side = :healthy }
}

fn drop_overtaken_round() {
  claim saved.record never called
  claim last deal returned dealt and identical(@round, dealt) and not @round.has_sounded

  next_round()
  @was_overtaken = true
}

// A result has been read by the time that its session is summed up. An unanswered round stays.
pub fn leave_ended_session() {
  claim if old @round.answer is none { identical(@round, old @round) }

  is_current = saved.profile.sessions.open?.id == @recorded?.place.session
  if @round.answer is not none and not is_current { next_round() }
}

live choices = (saved.settings.hunt, saved.settings.range)

// A new choice, from this tab or another, replaces an open round. It does so even if the old round
// would still fit, since keeping it would be a clue.
task follow_choices {
  loop {
    chosen = @choices
    await until @choices != chosen
    if @round.answer is none { next_round() }
  }
}

// Only another tab can move a ladder under an unanswered round. This tab moves one in `answer`,
// which leaves its round answered, and in `take_back` and `start_over`, which deal a new one.
// app.stet claims that there's no other way. Any ladder counts, since a round that stayed would
// otherwise be a clue.
task follow_strengths {
  loop {
    await until @round.answer is none and @round.strengths != saved.profile.strengths()
    if @round.has_sounded { drop_overtaken_round() } else { catch_up() }
  }
}

// Nothing has been heard of this round's fault, so it stays, at the strength that's now due.
fn catch_up() {
  claim @round.dice == old @round.dice

  @round = Round(saved.profile, @round.dice)
}
