// Says that a box has more rows below, since many browsers hide a scroll bar until it's used.
import browser
import icons { Icon }

// `children` is the box that scrolls. The sign lies over its bottom edge, and so moves nothing.
pub view MoreBelow(children: view()) {
  var has_more = false

  fn measure(box: browser.Element) {
    // Both heights are rounded, so the end can be a pixel or so short.
    @has_more = F64(box.scroll_height - box.client_height) - box.scroll_top > 2.0
  }

  fn watch(frame: HTMLElement) {
    box = frame.first_element_child else panic("the box is drawn first")
    box.on_scroll(_ => measure(box))
    ResizeObserver(_ => measure(box)).observe(box)
    MutationObserver(_ => measure(box))
      .observe(box, attributes: true, child_list: true, subtree: true)
  }

  <div class="frame" on.mount={watch(element)}>
    children()
    if @has_more {
      <span class="more" aria-hidden="true"><Icon name={icons.chevron_down}/>"More below"</span>
    }
  </div>
}
