// How far the page's scenes have got on their way to the audio thread.
import ./scene { Scene }

// Scenes are numbered as they're asked for, and each count is the latest to have got to its stage.
// One that's replaced before it's sent is skipped.
pub type Handover {
  pub readonly wanted: Scene? = none,
  pub readonly asked: Int = 0,
  sent: Int = 0,
  sounded: Int = 0,
}

pub fn Handover.new() -> Handover { Handover {} }

pub fn Handover.ask_for(edit self, scene: Scene?) {
  @wanted = scene
  @asked += 1
}

pub fn Handover.is_sent(self) -> Bool { @sent == @asked }

pub fn Handover.is_done(self) -> Bool { @sounded == @asked }

// The audio thread now has scene `number`, and says whether the one that it had until then, which
// may be the same one, had sounded.
pub fn Handover.note_reply(edit self, number: Int, had_sounded: Bool) {
  if had_sounded { @sounded = @sent }
  @sent = number
}

// Whether this scene has either sounded or been replaced.
pub fn Handover.is_decided(self, number: Int) -> Bool { @sounded >= number or @sent > number }

pub fn Handover.sounded_last(self, number: Int) -> Bool { @sounded == number }
