// However a docking starts, it starts with the top of the page in view.
import router

// After Back or Forward, the router then scrolls the page itself. So it's done again a frame later.
pub action show_the_top() {
  restart if running

  Window.scroll("html", 0, 0)
  _ = await Window.next_frame()
  Window.scroll("html", 0, 0)
}

// After a reload, the router keeps scrolling to where the page was left. A link to the page's own
// address stops that, and adds nothing to the history.
task open_at_the_top {
  here = router.with_current_query("?")
  router.replace(here)
  router.push(here)
}
