// The state of the training screen.
import ./dice
import ./pitch { Pitch }
import ./round { Round, Side }
import ./saved

pub var round = deal()

// This is none while the machine is stopped.
pub var side: Side? = none

// Where the listener is pointing, before they commit to it.
pub var pointed: Pitch? = none

pub live scene = @side.map(it => @round.scene(it, false, saved.settings.volume))

fn deal() -> Round {
  Round(saved.profile, dice.roll(saved.settings, Random.below(1 << 48)))
}

pub fn listen_to(side: Side) {
  @side = side
  if side == :faulty { @round.note_fault_played() }
}

pub fn stop() { @side = none }

pub fn point_at(pitch: Pitch) { @pointed = pitch }
