import json
import test_tabs { BrowserTab, open_blank_tab }
import ./game { Game }
import ./packing { pack }
import ./progress { Progress }
import ./road { Road }
import ./shaking { Level }

// Opens the page with this crate under the cloth.
pub fn open_with(road: Road, crate: [Level]) -> BrowserTab {
  var seed = 0
  while pack(road, seed) != crate { seed += 1 }
  tab = open_blank_tab()
  tab.set_frame_rate(10)
  tab.store(:local, "progress", json.encode(Progress { game: Game(road, seed) }))
  tab.visit("/")
  tab
}
