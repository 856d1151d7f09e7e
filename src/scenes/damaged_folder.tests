// A folder in which a file is missing, damaged or from a backup.
import server/scenarios { Peers, read_file, read_file_bytes, remove_file, run_command, write_file }
import ./support/levels { read_by_hand, read_by_sensor }
import ./support/ratings { list_sensor }
import ./support/runs { lines_of, published_rows, refusal, summary, with_servers }
import ./support/servers { FakeServers }
import ./support/setups { publish_and_correct, send_three_days, sound_day }

with scenarios, Peers = FakeServers.new()

test "losing the state doesn't erase the list of revised days" {
  with_servers(() => {
    send_three_days()
    expect run_command("update out").exit_code == 0
    remove_file("out/state.bin")
    expect refusal(each("update", "rebuild"), 3).contains("is missing")
  })
}

test "a state from an older backup doesn't erase the revisions since" {
  with_servers(() => {
    send_three_days()
    expect run_command("update out").exit_code == 0
    backup = read_file_bytes("out/state.bin") else panic("it was saved")
    read_by_hand("03-11T12:00", 6)
    expect run_command("update out") == summary(3, 1, 1)

    write_file("out/state.bin", backup)
    read_by_hand("03-11T12:00", 5)
    expect refusal(each("update", "rebuild"), 3).contains("has lines that state.bin doesn't")
  })
}

test "a list that's missing or cut short is written again" (position: u8, is_missing: Bool) {
  with_servers(() => {
    publish_and_correct()
    expect run_command("update out").exit_code == 0
    revised = read_file("out/revised.csv") else panic("it was published")
    write_file("out/revised.csv", revised.first_bytes(Int(position)))
    if is_missing { remove_file("out/revised.csv") }

    expect run_command("update out").exit_code == 0
    expect read_file("out/revised.csv") == revised
  })
}

test "a damaged state is reported, and isn't overwritten" (position: u16, is_cut: Bool) {
  with_servers(() => {
    send_three_days()
    expect run_command("update out").exit_code == 0
    var saved = read_file_bytes("out/state.bin") else panic("it was saved")
    index = Int(position) % saved.size
    if is_cut { saved.truncate(index) } else { saved[index] ^= 1 }
    write_file("out/state.bin", saved)

    for command in ["update", "rebuild", "faults"] {
      expect refusal(command, 3).contains("is damaged")
    }
  })
}

test "restoring state.bin alone can change a row with no line in the list, as README.md says" {
  with_servers(() => {
    list_sensor()
    read_by_sensor("03-01T12:00", 5)
    expect run_command("update out") == summary(1, 1, 0)
    backup = read_file_bytes("out/state.bin") else panic("it was saved")
    read_by_sensor("03-02T12:00", 5)
    expect run_command("update out") == summary(2, 1, 0)

    write_file("out/state.bin", backup)
    read_by_sensor("03-02T12:00", 7)
    expect run_command("update out") == summary(2, 1, 0)
    expect published_rows() == [sound_day, "700.000,fair,automatic"]
    expect lines_of("out/revised.csv").is_empty()
  })
}
