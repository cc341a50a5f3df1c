// Puts parades in the browser's storage. The JSON is written by hand, so that it can be spoiled,
// and so that it stays as the first version of the page wrote it.
import test_tabs { BrowserTab }

// `route` is what goes between the brackets, such as "0,1". Every gap is open, or none is.
pub fn saved_design(route: Str, band_count: Int = 2, has_gaps: Bool = false) -> Text {
  gaps = List.filled(17, "{has_gaps}").join(",")
  "\{\"route\":[{route}],\"band_count\":{band_count},\"gaps\":[{gaps}]}"
}

pub fn store_parades(tab: BrowserTab, designs: [Text]) {
  tab.store(:local, "parades", "\{\"designs\":[{designs.join(",")}]}")
}

// The pin says that it came from High Street.
pub fn store_pin(tab: BrowserTab, design: Str) {
  tab.store(:local, "pin", "\{\"design\":{design},\"origin\":\{\"ready_made\":\"high_street\"}}")
}
