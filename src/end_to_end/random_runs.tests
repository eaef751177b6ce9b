// The `random` and `soak` jobs.
import server/scenarios { CommandResult, run_command }
import /src/main { with_tool }

test "the commands in a random trace make a scenario with the same trace" with scenarios {
  seed = each(1, 2, 3)
  with_tool(() => {
    original = run_command("random --seed {seed}")
    expect original.exit_code == 0 and original.stdout.contains("trailer 3 leaves")

    commands = original.stdout.lines().filter_map(line => line.cut('>').1)
    expect run_command("run - --seed {seed}", input: commands.join("\n")) == original
    expect run_command("random --seed {seed + 1}") != original
  })
}

test "a random run lasts until the last trailer that was asked for leaves" with scenarios {
  with_tool(() => {
    trace = run_command("random --trailers 5 --brief").stdout
    expect trace.contains("trailer 5 leaves") and not trace.contains("trailer 6")
  })
}

test "a soak's totals are those of the same runs' traces, and include every fault" with scenarios {
  with_tool(() => {
    traces = [1, 2, 3, 4].map(seed => run_command("random --seed {seed}").stdout).join("")
    totals = run_command("soak --runs 4").stdout
    refused = traces.count("the crew refuses")
    partway = traces.count(", crashes before")
    for (count, label) in [
      (12 - refused, "trailers loaded and left"),
      (refused, "trailers refused and left"),
      (traces.count("the hook jams"), "hook jams"),
      (traces.count(", sends "), "messages sent"),
      (traces.count("[lost]"), "  lost by the network"),
      (
        traces.lines().count(line => line.cut('[').1?.contains(" and ") == true),
        "  repeated by the network",
      ),
      (traces.count(" crashes\n") + partway, "crashes"),
      (partway, "  partway through a decision"),
    ] {
      expect count > 0 and totals.contains(" {count.with_commas()}  {label}\n")
    }

    expect traces.contains("from an earlier visit") and totals.ends_with("ok: every rule held\n")
  })
}

test "a soak's rows for refusals and jams follow the one for loaded trailers" with scenarios {
  with_tool(() => {
    labels = run_command("soak --runs 1").stdout.lines().map(line => line[15..])
    expect labels[1..4] == ["trailers loaded and left", "trailers refused and left", "hook jams"]
  })
}

test "a soak's whole report" with scenarios {
  report = """
            3,349  steps checked
               41  trailers loaded and left
               19  trailers refused and left
               93  hook jams
              797  messages sent
              181    lost by the network
               35    repeated by the network
              163  arrivals from an earlier visit
              252  crashes
               39    partway through a decision
    ok: every rule held
    """
  with_tool(() => {
    expect run_command("soak --runs 20") == CommandResult { stdout: report + "\n" }
  })
}
