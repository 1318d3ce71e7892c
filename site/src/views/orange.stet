// An orange on the screen, which can be rolled by dragging it or with the arrow keys.
import browser
import extra/gestures
import ../picture/painter { Model }
import ../picture/rolling { Pose }
import ../picture/skin { Pores }
import ../rules/grading { Fruit }

// A drag across the whole picture turns it this far, which keeps the peel under the finger.
const radians_across = 2.8
const radians_a_key = 0.4

var pores = Pores()

// `size` is in the canvas's own pixels. One that's `on_belt` arrives lying anyhow, and any other
// starts with its defect in view.
pub view Orange(fruit: Fruit, size: Size, label: Str, on_belt: Bool = false, rolls: Bool = false) {
  var pose = Pose.tumbled(fruit.seed)
  var pointers = gestures.Pointers.new()
  var flick = gestures.Flick.new()

  task return_to_rollers {
    run while rolls

    @pose.put_back()
  }

  fn animate(canvas: HTMLCanvasElement) {
    pen = canvas.get_context("2d") else return
    (model, image) = (Model(fruit, size), ImageData(size, size))
    @pose = if on_belt { Pose.tumbled(fruit.seed) } else { Pose.showing(model.telling_side) }
    var last_frame: F64? = none
    loop {
      (turn, tile) = (@pose.turn, @pores)
      image.data.update((edit pixels) => model.paint(turn, tile, edit pixels))
      pen.put_image_data(image, 0, 0)
      if not @pose.is_moving(rolls) {
        last_frame = none
        await until @pose.turn != turn or @pose.is_moving(rolls)
      }

      now = await Window.next_frame()
      if @pose.is_moving(rolls) { @pose.advance((now - (last_frame else now)) / 1000.0) }
      last_frame = now
    }
  }

  fn grab(event: PointerEvent) {
    if event.button != 0 { return }
    @pointers.press(event)
    @flick = gestures.Flick.new()
    @pose.push(0.0, 0.0)
  }

  fn drag(event: PointerEvent) {
    motion = @pointers.move(event) else return
    @flick.add(motion, event.time_stamp)
    scale = radians_across / event.width
    @pose.push(motion.dx * scale, motion.dy * scale)
  }

  fn release(event: PointerEvent) {
    @pointers.lift(event)
    (right, down) = replace(edit @flick, gestures.Flick.new()).speed(event.time_stamp) else return
    scale = 1000.0 * radians_across / event.width
    @pose.flick(right * scale, down * scale)
  }

  <div
    class="orange"
    class.on-belt={on_belt}
    role="img"
    aria-label={label}
    tabindex="0"
    on.pointerdown={grab(event)}
    on.pointermove={drag(event)}
    on.pointerup={release(event)}
    on.pointercancel={@pointers.cancel(event)}
    on.keydown.left.prevent={@pose.push(-radians_a_key, 0.0)}
    on.keydown.right.prevent={@pose.push(radians_a_key, 0.0)}
    on.keydown.up.prevent={@pose.push(0.0, -radians_a_key)}
    on.keydown.down.prevent={@pose.push(0.0, radians_a_key)}
  >
    <canvas key={fruit} width={size} height={size} on.mount={await animate(element)}></canvas>
  </div>
}
