// What the gardener is holding, and which plot they're looking at.
import ../rules/action { Action, Refusal }
import ../rules/growth { century }
import ../rules/spot { Spot }
import ../words/tools { Tool }
import ./game
import ./ripple

pub var tool = Tool.acorn
pub var cursor: Spot? = none
pub var refusal: Refusal? = none
pub var awaits_second_tap = false
var lifted: Spot? = none
var clicked_with: Tool? = none

// A stone only moves when it's set down, so one that's still in the air at dusk stays where it was.
pub live carried: Spot? = match @lifted {
  some(spot) if game.past.plot(spot).cover == :stone and not game.week.is_evening() => spot
  else => none
}

task empty_hands {
  restart on game.week.is_evening()

  put_back()
}

// Nothing that was lifted or aimed in one village is carried into another.
task leave_village {
  restart on game.village_number

  let_go()
  @cursor = none

  // A tab that missed the move only hears of it as its deed is refused. That starts this task,
  // which would wipe the message before it could be read.
  if @refusal != :other_village { @refusal = none }
}

fn let_go() {
  @lifted = none
  @awaits_second_tap = false
}

pub fn put_back() {
  let_go()
  @refusal = none
}

// After a strike or on a new morning, the gardener is empty-handed and sees the present as it is.
pub fn take_stock() {
  ripple.look_at(century)
  put_back()
}

pub fn choose(chosen: Tool) {
  @tool = chosen
  put_back()
}

pub fn point_at(spot: Spot?) {
  if spot == @cursor { return }
  if spot is not none { @refusal = none }
  @cursor = spot
  @awaits_second_tap = false
}

// A double click counts once, but a quick hand may plant, change tools by key, and prune.
pub fn click(spot: Spot, click_count: Int) {
  if click_count > 1 and @clicked_with == @tool { return }
  @clicked_with = @tool
  point_at(spot)
  use_on(spot)
}

// A finger can't hover, and the plots are small, so the first tap only points.
pub fn tap(spot: Spot) {
  point_at(spot)
  if @awaits_second_tap { use_on(spot) } else { @awaits_second_tap = true }
}

// The mouse may have taken the cursor away from the plot that has the focus. Then a key only brings
// it back.
pub fn press(spot: Spot) {
  if @cursor == spot { use_on(spot) } else { point_at(spot) }
}

fn use_on(spot: Spot) {
  @awaits_second_tap = false
  if @carried == spot {
    put_back()
  } else if action_on(spot) is some(action) {
    @refusal = ripple.act(action)
    if @refusal is none { @lifted = none }
  } else {
    lift(spot)
  }
}

fn lift(spot: Spot) {
  put_back()
  if game.week.is_evening() {
    @refusal = :too_dark
  } else if game.past.plot(spot).cover != :stone {
    @refusal = :no_stone
  } else {
    @lifted = spot
  }
}

// Returns none if a stone has to be lifted first.
fn action_on(spot: Spot) -> Action? {
  match @tool {
    :acorn | :poplar | :willow | :apple => :plant(try @tool.sows, spot)
    :prune => :prune(spot)
    :fell => :fell(spot)
    :dig => :dig(spot)
    :fill => :fill(spot)
    :stone => :move_stone(try @carried, spot)
  }
}
