import server/scenarios { kill, start, start_command }
import ./observatory { move_to, public_level, with_server }

with scenarios

// Expects a start to end without serving, and to tell the operator what to do.
fn expect_no_observatory(variables: Str) {
  server = start_command(variables)
  expect server.wait_for_exit(10s) == 2 and server.stdout() == ""
  expect server.stderr().contains("Check DATA,") and server.stderr().contains("FIRST_START=1")
}

test "a start in the wrong folder doesn't show normal" {
  with_server(() => {
    _ = move_to("warning")
    kill()
    for _ in 0..2 { expect_no_observatory("DATA=elsewhere") }
    start([])
    expect public_level() == "warning"
  })
}
