// Which parts of the window the panels hide. Captions and notices don't count, since they soon go.
import browser

const selector = ".title, .ledger, .pets, .pet-card, .tray, .controls, .zoom button"

// It goes by the panels as they're drawn now.
pub fn cover(x: F64, y: F64) -> Bool {
  document.query_selector_all(selector).any(panel => {
    box = panel.get_bounding_client_rect()
    box.left <= x <= box.right and box.top <= y <= box.bottom
  })
}
