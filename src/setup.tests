import server/scenarios { run_command }
import ./main
import ./observatory { usual_settings }

test "the server won't start with a setting that would weaken a rule" with scenarios {
  (setting, complaint) = each(
    ("QUORUM=", "QUORUM"),
    ("QUORUM=0", "QUORUM"),
    ("QUORUM=4", "more than the 3 scientists"),
    ("QUIET_PERIOD=", "QUIET_PERIOD"),
    ("QUIET_PERIOD=0", "can't be zero"),
    ("SCIENTIST_TOKENS=ann:first-0123456789ab,ann:second-0123456789ab", "more than the 1"),
    ("SCIENTIST_TOKENS=ann:first-0123456789ab,Ann:second-0123456789ab", "in two ways"),
    ("SCIENTIST_TOKENS=ann:first-0123456789ab,\u{200b}ann:second-0123456789ab", "in two ways"),
    ("OBSERVER_TOKENS=olga:ann-0123456789abcdef", "also in SCIENTIST_TOKENS"),
  )

  scenarios.run(main.main, autostart: false, settings: usual_settings() + [setting], () => {
    ended = run_command("")
    expect ended.exit_code == 2 and ended.stderr.contains(complaint)
  })
}
