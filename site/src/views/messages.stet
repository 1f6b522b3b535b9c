// Shows the toasts where they cover no tool. On a phone the tools scroll with the page, so no one
// corner of the window is always clear of them.
import browser
import widgets/toasts { ToastList }
import ../state/stage
import ./toolbar

const margin = 8.0

pub view Messages() {
  var lift = margin
  var room = 0.0

  // They go between the two rows of tools, or below both, whichever shows more of itself.
  fn find_room() {
    upper = document.element(".over.top").get_bounding_client_rect()
    lower = document.element(".over.bottom").get_bounding_client_rect()
    height = F64(Window.size().1)
    between = (max(upper.bottom, 0.0), min(lower.top, height))
    below = (max(lower.bottom, 0.0), height)
    (top, bottom) = if between.1 - between.0 > below.1 - below.0 { between } else { below }
    @lift = height - bottom + margin
    @room = bottom - top - 2.0 * margin
  }

  task follow_tools {
    restart on stage.size, toolbar.hint

    await next_draw()
    loop {
      find_room()
      await Window.wait_for(["scroll", "resize"])
    }
  }

  <ToastList class="messages" style.--lift="{@lift}px" style.--room="{@room}px"/>
}
