import server/scenarios { becomes_true, kill, start, start_command, write_file }
import ./model { Rank, levels }
import ./observatory { move_to, public_level, with_empty_disk, with_server }

with scenarios

// Expects a start to end without serving, and to tell the operator what to do.
fn expect_no_observatory(variables: Str) {
  server = start_command(variables)
  expect server.wait_for_exit(10s) == 2 and server.stdout() == ""
  expect server.stderr().contains("Check DATA,") and server.stderr().contains("FIRST_START=1")
}

test "a start in the wrong folder doesn't show normal" {
  with_server(() => {
    _ = move_to("warning")
    kill()
    for _ in 0..2 { expect_no_observatory("DATA=elsewhere") }
    start([])
    expect public_level() == "warning"
  })
}

// The second is a mount point, which has a file of its own.
type Folder = bare | mounted

type Step = create(Folder) | serve(Folder, has_data_there: Bool, move_to: Rank)
type Steps = List<Step> where it.size <= 8

test "a start shows the level that was last set in its folder, or else nothing" (steps: Steps) {
  with_empty_disk(() => {
    write_file("mounted/volume-label", "observatory")
    var level_in = Map<Text, Text>()
    for step in steps {
      match step {
        :create(folder) => {
          exit_code = start_command("DATA={folder} FIRST_START=1").wait_for_exit(10s)
          expect exit_code == if level_in.has(folder.name) { 2 } else { 0 }
          _ = level_in.get_or_insert(folder.name, "normal")
        }
        :serve(folder, has_data_there, rank) => {
          variables = "DATA={folder} PORT=8090 {if has_data_there { "DATA_THERE=1" } else { "" }}"
          level = level_in.get(folder.name) else {
            expect_no_observatory(variables)
            continue
          }

          server = start_command(variables)
          expect becomes_true(10s, () => server.stdout().contains("ready"))
          expect public_level() == level
          if levels[rank] != level { _ = move_to(levels[rank]) }
          level_in[folder.name] = levels[rank]
          server.signal(:kill)
          expect server.wait_for_exit(10s) is not none
        }
      }
    }
  })
}
