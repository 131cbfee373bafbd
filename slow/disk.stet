// Longer runs than test/slow_disk.stet has, which take ten minutes. Run it in an empty folder, with
// PROGRAM and PORT set as for the scripts in test/.
import exec
import tasks
import ../test/rig { Logger, Panel, Rig }
import ../test/strace { check_new_faults, expect_unsaved, slow_down, syncs, writes }

// A hundred saves make the daemon compact its data about 306 s after its start.
fn check_timed_compaction() {
  started_at = Clock.monotonic()
  rig = Rig("timed")
  for i in 1..=120 {
    rig.controller.add("0 0x{i % 2}\n")
    _ = tasks.sleep(30ms)
  }

  while Clock.monotonic() - started_at < 280s {
    rig.controller.add("0 0x0\n1 0x0\n")
    _ = tasks.sleep(1s)
  }

  tracer = slow_down(rig, syncs, 3s)
  var logger = Logger(rig.port), panel = Panel(rig.port), has_overheated = false
  panel.skip_to("faults ")
  while Clock.monotonic() - started_at < 330s {
    asked_at = Clock.monotonic()
    panel.connection.add("list\n")
    panel.skip_to("faults ")
    if Clock.monotonic() - asked_at > 1s { panic("the daemon froze") }

    if not has_overheated and Clock.monotonic() - started_at >= 308s {
      expect_unsaved(edit logger, rig.controller, "0 0x2\n", "overtemperature")
      has_overheated = true
    }

    logger.read_for(100ms)
  }

  _ = exec.stop(tracer, :term, 10s)
  rig.kill()
}

fn main() {
  check_timed_compaction()
  for is_full in [true, false] {
    check_new_faults("syncs-{is_full}", syncs, 3s, is_full, seconds: 60)
    check_new_faults("writes-{is_full}", writes, 5s, is_full, seconds: 60)
  }
}
