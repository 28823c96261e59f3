// Which of a cut stone's stages the visitor has chosen. On its way to the button, her mouse has to
// cross other rings and rows, so those are shown without being chosen.

// A choice follows the mouse until that first comes to rest. A click, a tap or a key holds it.
type Firmness = passing | rested | held

// The stages are positions in the stone's record. `pointed` is the one that's under the mouse.
pub type Choice {
  pub readonly stage: Size? = none,
  pub readonly pointed: Size? = none,
  firmness: Firmness = :passing,
}
  // Only a click, a tap or a key changes the choice. This covers any method that's added later.
  claim every method except [hold] { @stage == old @stage }
  // Whatever the mouse does short of a click, a choice that's held stays.
  claim every method except [hold] {
    if old @is_held() { @stage == old @stage and @is_held() }
  }

pub fn Choice.new() -> Choice {
  claim result.stage is none

  Choice {}
}

pub fn Choice.is_held(self) -> Bool { @firmness == :held }

pub fn Choice.shown(self) -> Size? { @pointed else @stage }

pub fn Choice.point_at(edit self, stage: Size?) {
  claim if old @firmness != :passing { @stage == old @stage and @firmness == old @firmness }

  @pointed = stage
  if @firmness == :passing and stage is not none { @stage = stage }
}

pub fn Choice.rest(edit self) {
  claim if old @pointed is none or old @is_held() {
    identical(self, old self)
  } else {
    @stage == @pointed and @firmness == :rested
  }

  if @pointed is none or @is_held() { return }
  @stage = @pointed
  @firmness = :rested
}

pub fn Choice.hold(edit self, stage: Size) {
  claim @stage == stage and @shown() == stage and @is_held()

  self = Choice { stage, firmness: :held }
}

test "each rest chooses the stage under the mouse, until one is held" {
  var choice = Choice()
  for stage in [7, 3] {
    choice.point_at(stage)
    choice.rest()
    expect choice.stage == stage
  }

  choice.hold(5)
  choice.point_at(6)
  choice.rest()
  expect choice.stage == 5 and choice.shown() == 6
}
