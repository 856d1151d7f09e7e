// Folders that earlier releases saved, oldest first.
import server/scenarios { write_file }

// The last release with no sensors saved this, after both runs of `publish_failed_check`.
pub const folder_before_sensors = embed "old_folders/before_sensors/"

// The last release that held nothing back saved this, at 13:00 on March 3. That run published the
// 1st, the 3rd and a day in 2062, each from one reading of 5.
pub const folder_before_holding_back = embed "old_folders/before_holding_back/"

// A release with the layout in saved/0003, which added the run's date, saved this on 2027-01-07.
// Its first run had readings of 5 on March 1 to 3 and in 2062, and its second a hand reading of 6
// on the 2nd.
pub const folder_with_run_date = embed "old_folders/with_run_date/"

pub fn restore(folder: [(Str, [u8])]) {
  for (name, contents) in folder { write_file("out/{name}", contents) }
}
