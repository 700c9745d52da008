// The buttons, and the keys that do the same things.
import icons { Icon }
import shading { vec2 }
import extra/gestures
import extra/zoomable/buttons
import widgets/dialog
import widgets/shortcuts { Command }
import widgets/tooltips
import ../state/hands
import ../state/map
import ../state/round
import ../viewport { closest_zoom }

// Each order has to say whether it's given again and again while its key is held.
table Order   | repeats: Bool {
  undo        | true
  two_way     | false
  new_town    | false
  neighbors   | false
  take_side   | false
  pen_left    | true
  pen_right   | true
  pen_up      | true
  pen_down    | true
  stroke      | false
  tap         | false
  drop_stroke | false
}

const commands = [
  Command { id: Order.undo, label: "Undo", keys: "mod+z" },
  Command { id: Order.two_way, label: "All two-way", keys: "t" },
  Command { id: Order.new_town, label: "New town", keys: "n" },
  Command { id: Order.neighbors, label: "Neighbors argue", keys: "a" },
  Command { id: Order.take_side, label: "Take their side", keys: "w" },
  Command { id: Order.pen_left, label: "Move the pen left", keys: "shift+left" },
  Command { id: Order.pen_right, label: "Move the pen right", keys: "shift+right" },
  Command { id: Order.pen_up, label: "Move the pen up", keys: "shift+up" },
  Command { id: Order.pen_down, label: "Move the pen down", keys: "shift+down" },
  Command { id: Order.stroke, label: "Begin or finish a stroke", keys: "s" },
  Command { id: Order.tap, label: "Tap", keys: "x" },
  Command { id: Order.drop_stroke, label: "Drop the stroke", keys: "escape" },
]

var listener = shortcuts.Listener()

fn obey(order: Order) {
  match order {
    :undo => round.undo()
    :two_way => round.make_two_way()
    :new_town => leave_town()
    :neighbors => round.toggle_neighbors()
    :take_side => round.take_side()
    :pen_left => hands.move_pen(vec2(-1, 0))
    :pen_right => hands.move_pen(vec2(1, 0))
    :pen_up => hands.move_pen(vec2(0, -1))
    :pen_down => hands.move_pen(vec2(0, 1))
    :stroke => hands.stroke_with_pen()
    :tap => hands.tap_with_pen()
    :drop_stroke => round.drop_stroke()
  }
}

// Undo can't go back to an earlier town.
pub action leave_town() {
  skip if running

  is_sure = not round.has_your_work
    or await dialog.confirm(
      "Leave for a new town?",
      detail: "Your strokes here will be lost.",
      accept: "Leave",
      decline: "Stay",
      is_destructive: true,
    )
  if is_sure { round.found_town() }
}

pub fn hear_key(event: KeyEvent) {
  if @listener.press(event, commands) is some(order) {
    if order.repeats or not event.repeat { obey(order) }
    return
  }

  // A button has no use of its own for the map's keys, so they work wherever the focus is.
  (key, window) = (KeyEvent { ..event, target_is_self: true }, map.viewport.size)
  if gestures.key(key, F64(window.x), F64(window.y)) is some(motion) { map.follow(motion) }
}

pub view Pen() {
  if hands.pen is some(at) {
    <div
      class="pen"
      class.down={round.is_stroking}
      style.left="{at.x}px"
      style.top="{at.y}px"
    ></div>
  }
}

// They're shown to anyone who's using the pen, or who has tabbed to a button.
pub view PenKeys() {
  <p class="pen-keys">
    <kbd>"Shift"</kbd>" and the arrows move a pen. "
    <kbd>"S"</kbd>" begins and finishes a stroke, "
    <kbd>"Esc"</kbd>" drops it, and "
    <kbd>"X"</kbd>" taps."
  </p>
}

pub view Toolbar() {
  zoom = map.viewport.zoom

  <div class="toolbar" role="group" aria-label="Scheme">
    <button
      aria-label="Neighbors argue"
      data-tip="Let the neighbors make strokes"
      data-tip-keys="A"
      aria-pressed={round.do_neighbors_argue}
      on.click={obey(:neighbors)}
    >
      <Icon name={icons.messages_square}/><span>"Neighbors argue"</span>
    </button>
    <button
      aria-label="Undo"
      data-tip="Undo"
      data-tip-keys="Ctrl+Z"
      disabled={not round.game.council.can_undo()}
      on.click={obey(:undo)}
    >
      <Icon name={icons.undo_2}/><span>"Undo"</span>
    </button>
    <button
      aria-label="All two-way"
      data-tip="All two-way"
      data-tip-keys="T"
      disabled={round.is_two_way}
      on.click={obey(:two_way)}
    >
      <Icon name={icons.arrow_left_right}/><span>"All two-way"</span>
    </button>
    <button aria-label="New town" data-tip="New town" data-tip-keys="N" on.click={obey(:new_town)}>
      <Icon name={icons.castle}/><span>"New town"</span>
    </button>
  </div>
  <dialog.ConfirmDialog/>
  <tooltips.Tooltips/>
  <buttons.Buttons
    can_zoom_in={zoom < closest_zoom}
    can_zoom_out={zoom > 1}
    on.zoom={map.zoom_by(value)}
  />
}
