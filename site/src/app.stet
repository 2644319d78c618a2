// Where the page starts. This wires its state to the speaker, and has the claims about the whole
// page, which Stet allows in no other file.
import widgets/dialog
import ./dice
import ./explore
import ./frame { Frame }
import ./game
import ./history { History }
import ./profile { Profile }
import ./round { Round }
import ./saved
import ./speaker { BrowserSpeaker, Speaker }

with Speaker = BrowserSpeaker {}

view Page() {
  <Frame/>
}

live heard = if frame.screen == :explore { explore.scene } else { game.scene }

task play {
  restart on @heard

  Speaker.play(@heard)
  if frame.screen != :explore and game.side == :faulty and not game.round.has_sounded {
    game.open_once_sounded(game.round)
  }
}

// Nothing is erased until the listener has confirmed it, and the round always goes too.
claim before saved.erase() { dialog.confirm returned true }
claim never uses saved.erase except [game.start_over]

// All that's played is at the listener's volume, moved only by what was rolled for that side.
claim before Speaker.play(asked) {
  if asked is some(sound) {
    rolled = game.round.dice
    wobble = if game.side == :healthy { rolled.healthy_wobble } else { rolled.faulty_wobble }
    sound.volume == saved.settings.volume
      and sound.wobble == if frame.screen == :explore { 0 } else { wobble }
  }
}

// In training, A is the round's machine with no fault. Until the answer, B is that machine with
// just the fault that the answer will be marked against.
claim before Speaker.play(asked) {
  if frame.screen != :explore and asked is some(sound) {
    sound.machine == game.round.dice.machine
      and (if game.side == :healthy { sound.fault is none })
      and (if game.side == :faulty and game.round.answer is none {
        sound.fault == game.round.fault
      })
  }
}

// Rounds are only made by the two functions whose claims vouch for their dice.
claim never uses Round.new except [game.deal, game.catch_up]
claim never uses dice.roll except [game.deal]

// What's recorded is an answer to the open round, under its fault's kind and band. game.answer
// claims that the round then has that very answer.
claim before saved.record(kind, band, given, dealt) {
  hidden = game.round.fault
  kind == hidden.kind
    and band.covers(hidden.pitch)
    and game.round.answer is none
    and given.truth == hidden.pitch
    and given.strength == hidden.strength
    and any Round.settle(_, _) returned taken { taken == given }
    and game.round.has_sounded
    and dealt == game.round.strengths
}

// Every new answer is at the strength that its band is due, in the very profile that it joins.
claim before Profile.record(listener, kind, band, given, _) {
  given.strength == listener.ladder(kind, band).strength
}

// A round is opened to an answer only by the sound of its own fault.
claim before game.open_once_sounded(asked) {
  asked == game.round and frame.screen != :explore and game.side == :faulty
}

claim never uses game.note_sounded except [game.open_once_sounded]
claim never uses Round.note_sounded except [game.note_sounded]

// An answer has only one way into the profile.
claim never uses saved.record except [game.answer]
claim never uses Profile.record except [saved.record]
claim never uses History.record except [Profile.record]

// Only the answer whose result this tab is showing is taken back, and there's only one way to do
// it.
claim before saved.take_back(undo) { game.recorded?.undo == undo }
claim never uses saved.take_back except [game.take_back]
claim never uses Profile.take_back except [saved.take_back]
claim never uses History.rewind except [Profile.take_back]
