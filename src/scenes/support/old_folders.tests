// Folders that earlier releases saved, each named for what its release came before.
import server/scenarios { write_file }

// The last release with no sensors saved this, after both runs of `publish_failed_check`.
pub const folder_before_sensors = embed "old_folders/before_sensors/"

// The last release that held nothing back saved this, at 13:00 on March 3. That run published the
// 1st, the 3rd and a day in 2062, each from one reading of 5.
pub const folder_before_holding_back = embed "old_folders/before_holding_back/"

pub fn restore(folder: [(Str, [u8])]) {
  for (name, contents) in folder { write_file("out/{name}", contents) }
}
