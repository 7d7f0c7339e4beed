import test_tabs { BrowserTab, css }
import ./playing { open_level }

with test_tabs

// Every letter, number and sign is in the window, and clear of the others and of the cells.
fn expect_edges_clear(tab: BrowserTab, width: Int, height: Int) {
  boxes = tab.bounding_boxes(css(".initial, .sign, .cells"))
  for at, box in boxes {
    expect box.x >= 0.0 and box.x + box.width <= F64(width)
    expect box.y >= 0.0 and box.y + box.height <= F64(height)
    expect not boxes[..at].any(other => other.overlaps(box))
  }
}

test "Cloudburst 2 shows A to H and 1 to 8, as well as its six signs" {
  set_time_limit(120s)
  tab = open_level("cloudburst-2")
  for (width, height) in [(1280, 800), (320, 640)] {
    tab.resize(width, height)
    expect tab.texts(css(".initial")).join("") == "ABCDEFGH12345678"
    signs = ["Candle", "First", "Second", "Fourth", "Fifth", "Seventh"]
    expect signs.flat_map(street => tab.texts(css(".sign[aria-label^={street}]")))
      == ["3", "4", "0", "4", "3", "5"]
    expect tab.count(css(".sign")) == 6
    expect_edges_clear(tab, width, height)
  }
}
