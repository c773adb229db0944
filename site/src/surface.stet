// A clear sheet over a part of the chart, which turns presses and drags into brushing.
import ./brush
import ./choices { Axes, Drag }
import ./cursor
import ./job
import ./regions { Place }

// A hand wobbles by a few pixels during a click.
const slop = 4.0

data Press { pointer: Int, place: Place, x: F64, y: F64, has_moved: Bool = false }

pub view Surface(axes: Axes) {
  var press: Press? = none

  fn begin(pointer: PointerEvent) {
    if pointer.button != 0 or brush.is_dragging { return }
    @press = Press { pointer: pointer.id, place: place_under(pointer), x: pointer.x, y: pointer.y }
  }

  fn follow(pointer: PointerEvent) {
    if axes == :both and not pointer.touch { cursor.point_at(place_under(pointer)) }
    held = @press else return
    if held.pointer != pointer.id { return }

    // Escape ends a drag while the button is still down, and moving on mustn't bring it back.
    if held.has_moved and not brush.is_dragging { return }
    if held.has_moved or (pointer.x - held.x).hypot(pointer.y - held.y) > slop {
      @press = Press { ..held, has_moved: true }
      brush.move_drag(Drag { axes, from: held.place, to: place_under(pointer) })
    }
  }

  fn release(pointer: PointerEvent) {
    held = @press else return
    if held.pointer != pointer.id { return }
    @press = none
    if held.has_moved { brush.finish_drag() } else { click(held.place) }
  }

  fn click(place: Place) {
    brush.click(axes, place)
    if axes == :both {
      cursor.choose(place.day)

      // A finger can't hover, so a tap is how it asks about a day.
      cursor.point_at(place)
    }
  }

  fn abandon() {
    if @press is not none { brush.cancel_drag() }
    @press = none
  }

  <div
    class="surface {axes.name}"
    on.pointerdown={begin(event)}
    on.pointermove={follow(event)}
    on.pointerup={release(event)}
    on.pointerleave={if not event.touch { cursor.point_at(none) }}
    on.pointercancel={abandon()}
  ></div>
}

// A pointer that has been dragged off the sheet counts as being at its edge.
fn place_under(pointer: PointerEvent) -> Place {
  Place {
    floor: step_at(1.0 - pointer.y / pointer.height, job.floor_count),
    day: step_at(pointer.x / pointer.width, job.chart_days),
  }
}

fn step_at(fraction: F64, count: Size) -> Size {
  (fraction * F64(count)).floor().to_int_clamped(0, count - 1)
}
