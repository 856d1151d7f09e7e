// The command line and the settings. The tests of what each command does are in scenes/.
import server/scenarios { CommandResult, Peers, peer_address, run_command }
import ./scenes/support/runs { with_servers }
import ./scenes/support/servers { FakeServers }

with scenarios, Peers = FakeServers.new()

test "both addresses have to be set" {
  scenarios.run(main, autostart: false, () => {
    expect run_command("rebuild out")
      == CommandResult { exit_code: 2, stderr: "riverflow: LEVELS_URL isn't set\n" }
  })
}

test "the rating server's address isn't optional" {
  variables: [Str] = ["LEVELS_URL={peer_address("levels")}"]
  scenarios.run(main, autostart: false, settings: variables, () => {
    expect run_command("update out")
      == CommandResult { exit_code: 2, stderr: "riverflow: RATINGS_URL isn't set\n" }
  })
}

test "a wrong argument is refused" {
  with_servers(() => {
    expect run_command(each("update", "refresh out")).exit_code == 2
  })
}
