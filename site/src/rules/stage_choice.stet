// Which of a cut stone's stages the visitor has chosen. On its way to the button, her mouse has to
// cross other rings and rows, so those are shown without being chosen.

// The stages are positions in the stone's record. `pointed` is the one that's under the mouse.
pub type StageChoice { pub readonly stage: Size? = none, pub readonly pointed: Size? = none }
  // Only a click, a tap or a key changes the choice. This covers any method that's added later.
  claim every method except [choose] { @stage == old @stage }

pub fn StageChoice.new() -> StageChoice {
  claim result.stage is none

  StageChoice {}
}

pub fn StageChoice.shown(self) -> Size? { @pointed else @stage }

pub fn StageChoice.point_at(edit self, stage: Size?) {
  claim @shown() == if stage is none { @stage } else { stage }

  @pointed = stage
}

pub fn StageChoice.choose(edit self, stage: Size) {
  claim @stage == stage and @shown() == stage

  self = StageChoice { stage }
}
