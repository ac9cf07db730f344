// The page's questions. One closes at the first click on an answer, so a shield takes the rest of a
// double click, which would land on the map or on a control behind it.
import widgets/dialog { ConfirmDialog }

const double_click_time = 500ms

pub view Questions() {
  // Where in the window a question was last clicked or tapped.
  var spot = (0.0, 0.0)

  action shield() {
    restart if running

    await sleep(double_click_time)
  }

  // The answer's click itself never leaves the dialog.
  <div
    class="questions"
    on.pointerup={
      @spot = (event.client_x, event.client_y)
      shield()
    }
  >
    <ConfirmDialog/>
  </div>
  if shield.running {
    <div
      class="shield"
      style.left="{@spot.0}px"
      style.top="{@spot.1}px"
      on.pointerdown={shield()}
      on.mousedown={event.prevent_default()}
    ></div>
  }
}
