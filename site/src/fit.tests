// What the page's tests mean by fitting the window. `parts` is a CSS selector.
import test_tabs { BrowserTab, css }

// A window's width and height, in pixels.
pub type WindowSize = (Int, Int)

// Each part is between the window's sides, though it may have to be scrolled to.
pub fn is_across(tab: BrowserTab, parts: Str, size: WindowSize) -> Bool {
  tab.bounding_boxes(css(parts)).all(it => it.x >= 0.0 and it.x + it.width <= F64(size.0))
}

// Each part shows in full without scrolling.
pub fn is_in_view(tab: BrowserTab, parts: Str, size: WindowSize) -> Bool {
  is_across(tab, parts, size)
    and tab.bounding_boxes(css(parts)).all(it => it.y >= 0.0 and it.y + it.height <= F64(size.1))
}

// Gives the window each of these sizes in turn, and returns those at which `fits` is false.
pub fn misfits(
  tab: BrowserTab,
  sizes: [WindowSize],
  fits: fn(WindowSize) -> Bool,
) -> List<WindowSize> {
  sizes.filter(size => {
    tab.resize(size.0, size.1)
    not fits(size)
  })
}
