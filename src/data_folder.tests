import tasks
import server/scenarios {
  anonymous, becomes_true, kill, listen_at, power_loss, read_file_bytes, run_command, start,
  start_command, write_file,
}
import ./model { Rank, levels }
import ./observatory {
  cast, move_to, open_ballot, public_level, shown, tally, tokens, with_empty_disk, with_server,
}

with scenarios

// Expects a start to end without serving, and to tell the operator what to do.
fn expect_no_observatory(variables: Str) {
  server = start_command(variables)
  expect server.wait_for_exit(10s) == 2 and server.stdout() == ""
  expect server.stderr().contains("Check DATA,") and server.stderr().contains("FIRST_START=1")
}

test "a start in the wrong folder doesn't show normal" {
  with_server(() => {
    _ = move_to("warning")
    kill()
    for _ in 0..2 { expect_no_observatory("DATA=elsewhere") }
    start([])
    expect public_level() == "warning"
  })
}

test "only a first start creates an observatory, and it needs no port" {
  with_empty_disk(() => {
    for _ in 0..2 { expect_no_observatory("") }
    expect read_file_bytes("data/state.0") is none

    listen_at("another program", 9000)
    created = run_command("FIRST_START=1 PORT=9000")
    expect created.exit_code == 0 and created.stdout.starts_with("Created an observatory in data")
    power_loss()
    start(["FIRST_START=0"])
    expect anonymous().get("/level").body == `{"level":"normal","since":null}`
  })
}

test "a first start changes nothing where there's an observatory" {
  with_server(() => {
    _ = move_to("watch")
    id = open_ballot("warning")
    voted = cast("cy", id)
    kill()

    refused = run_command("FIRST_START=1 SCIENTIST_TOKENS={tokens(["ann", "bo"])}")
    expect refused.exit_code == 2 and refused.stderr.contains("already an observatory")
    start([])
    expect public_level() == "watch" and shown(id).body == voted.body
    expect tally(cast("ann", id)) == "carried in round 1, 2 to 0"
  })
}

test "a first start with a bad setting creates nothing" {
  mistake = each("QUORUM=4", "HOSTS=/", "DATA_THERE=1")
  with_empty_disk(() => {
    expect run_command("FIRST_START=1 {mistake}").exit_code == 2
    expect_no_observatory("")
  })
}

test "of two first starts at once, just one succeeds" {
  with_empty_disk(() => {
    codes =
      simulate(only: [], () => tasks.map_index(2, _ => run_command("FIRST_START=1").exit_code))
    expect codes.sorted() == [0, 2] or codes.sorted() == [0, 3]  // 3 is for data that's in use.
    start([])
    expect public_level() == "normal"
  })
}

test "whatever fails in a first start, it either made an observatory or can be run again" {
  with_empty_disk(() => {
    first = simulate(() => run_command("FIRST_START=1"))
    server = start_command("PORT=8090")
    if server.wait_for_exit(10s) is not none {
      expect first.exit_code != 0
      expect_no_observatory("")
      expect run_command("FIRST_START=1").exit_code == 0
      start([])
    }

    expect public_level() == "normal"
  })
}

// The second is a mount point, which has a file of its own.
type Folder = bare | mounted

type Step = create(Folder) | serve(Folder, has_data_there: Bool, move_to: Rank)
type Steps = List<Step> where it.size <= 8

test "a start shows the level that was last set in its folder, or else nothing" (steps: Steps) {
  with_empty_disk(() => {
    write_file("mounted/volume-label", "observatory")
    var level_in = Map<Text, Text>()
    for step in steps {
      match step {
        :create(folder) => {
          exit_code = start_command("DATA={folder} FIRST_START=1").wait_for_exit(10s)
          expect exit_code == if level_in.has(folder.name) { 2 } else { 0 }
          _ = level_in.get_or_insert(folder.name, "normal")
        }
        :serve(folder, has_data_there, rank) => {
          variables = "DATA={folder} PORT=8090 {if has_data_there { "DATA_THERE=1" } else { "" }}"
          level = level_in.get(folder.name) else {
            expect_no_observatory(variables)
            continue
          }

          server = start_command(variables)
          expect becomes_true(10s, () => server.stdout().contains("ready"))
          expect public_level() == level
          if levels[rank] != level { _ = move_to(levels[rank]) }
          level_in[folder.name] = levels[rank]
          server.signal(:kill)
          expect server.wait_for_exit(10s) is not none
        }
      }
    }
  })
}
