// A fake speaker, through which a page test hears what a listener would.
import ./fault { Fault }
import ./scene { Scene }
import ./speaker { Speaker }

pub data FakeSpeaker {}

pub FakeSpeaker is Speaker {
  fn play(self, _scene: Scene?) {}

  fn outcome(self) -> Speaker.outcome { :sounded }
}

pub fn playing() -> Scene? { (try Speaker.play.calls.last()).args.scene }

pub fn heard_fault() -> Fault? { (try playing()).fault }
