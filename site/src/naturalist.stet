// What the naturalist does to the world.
part of world

// Places run from (0, 0) to (1, 1) across the window.
pub type Input =
  | press(Tool, Vec2)
  | move(Vec2)
  | release
  | cancel
  | choose(Scene)
  | start_over(supply: Silk)
  | ask_for(Rows)
  | next_morning

pub fn World.handle(edit self, input: Input) {
  // No stroke moves the picture, even one that brings the web down.
  claim input is :choose(_) or identical(@camera.view, old @camera.view)

  // Only a new web, new rows or a new scene goes back to the first morning, and nothing else
  // changes the morning or its supply, even if it makes her move.
  claim match input {
    :start_over(supply) => @morning == Morning.first(supply)
    :choose(_) | :ask_for(_) => @morning == Morning.first(old @morning.first_supply)
    else => @morning == old @morning
  }

  // Whatever the window, beginning again never costs her a web that she could pay for, and on the
  // same supply she always can.
  claim if input is :start_over(_) | :ask_for(_) { @has_not_lost_out(old self) }
  claim if input is :start_over(_) | :ask_for(_) and @morning.supply == old @morning.supply {
    old @orb is none or @orb is not none
  }

  // However a stroke ends, she isn't left waiting for it.
  claim if input is :press(_, _) | :release | :cancel { World.end_stroke called }

  // The rows never change by themselves.
  claim if input is :ask_for(rows) { @rows == rows } else { @rows == old @rows }

  match input {
    :press(tool, uv) => @press(tool, @camera.place_of(uv))
    :move(uv) => @move_to(@camera.place_of(uv))
    :release => {
      @apply_stroke()
      @end_stroke()
    }
    :cancel => @end_stroke()
    :choose(scene) => @replace_web(:new_scene(scene))
    :start_over(supply) => @replace_web(:starting_over(supply, @rows))
    :ask_for(rows) => @replace_web(:starting_over(@morning.first_supply, rows))
    :next_morning => @eat_web()
  }
}

// ## A stroke

fn World.press(edit self, tool: Tool, at: Vec2) {
  @end_stroke()
  @pointer = Pointer.pressed(tool, at)
  @drag(at, at)
}

// A pointer that passes over the web brushes it.
fn World.move_to(edit self, at: Vec2) {
  // Looking for a gap is slow in a crowded scene, so she never does it as the pointer moves.
  claim anchors.find never called

  from = @pointer.move_to(at)
  sweep = at - from
  if edit @orb is some(orb) { orb.nudge(at, 20, sweep * (14 / max(sweep.length() / 8, 1))) }
  @drag(from, at)
}

// Tear and Prune act as they move.
fn World.drag(edit self, from: Vec2, at: Vec2) {
  match @pointer.stroke?.tool {
    some(:tear) => for point in geometry.resample([from, at], fingertip / 2) { @tear(point) }
    some(:prune) => for index in @pointer.prune(@scenery.twigs, from, at) {
      invariant @pointer.stroke?.tool == :prune

      @prune(index)
    }
    else => {}
  }
}

// The other tools act when they're let go.
fn World.apply_stroke(edit self) {
  stroke = @pointer.stroke else return
  match stroke.tool {
    :twig | :wire => if stroke.sketch() is some(twig) {
      @add_twig(twig)
    } else if stroke.poked_at() is some(at) {
      @tear(at)
    }
    :gap => {
      @gap = Gap.drawn(stroke.path)
      @replace_web(:moving)
    }
    :tear | :prune => {}
  }
}

// This ends every stroke, whether it was let go, canceled or cut short by another press.
fn World.end_stroke(edit self) {
  claim @pointer.stroke is none

  // If she was waiting for it, she now looks for a gap, just once.
  claim anchors.find.calls.size == if old @pointer.waiting_at() is none { 0 } else { 1 }

  if @pointer.waiting_at() is not none { @replace_web(:moving) }
  @pointer.stroke = none
}

// ## What the tools do

fn World.add_twig(edit self, twig: Twig) {
  @scenery.add(twig)
  if not @is_web_worth_keeping(twig) { @replace_web(:moving) }
}

// She moves if a new twig runs through her frame, or would anchor a clearly larger one.
fn World.is_web_worth_keeping(self, added: Twig) -> Bool {
  frame = @orb?.weaver.design.anchors else return false
  if added.joints.any(joint => geometry.clearance(joint, frame) > 4) { return false }
  best = @best_frame() else return true
  not hangs_from(best, added) or geometry.area(best) < geometry.area(frame) * 1.15
}

fn World.tear(edit self, at: Vec2) {
  if edit @orb is some(orb) { @litter.add(orb.tear(at, fingertip)) }
}

// A web comes down with any twig that it's anchored to. Looking for a gap is slow, and the stroke
// may take more twigs yet, so she waits until it ends.
fn World.prune(edit self, index: Size) {
  proved require @pointer.stroke?.tool == :prune

  is_spared = @orb is some(orb) and not hangs_from(orb.weaver.design.anchors, @scenery.twigs[index])
  if not is_spared {
    spider_at = @take_web_down(:moving)
    @pointer.set_waiting(spider_at)
  }

  @scenery.remove(index)
}

fn hangs_from(frame: [Vec2], twig: Twig) -> Bool { frame.any(anchor => twig.joints.has(anchor)) }
