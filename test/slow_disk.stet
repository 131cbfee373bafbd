// However slow its disk is, the built daemon lists a new fault within a second. slow/disk.stet has
// longer runs.
import ./disk_rig { check_new_faults, syncs, writes }

fn main() {
  // So long a list is compacted after a few saves.
  check_new_faults("syncs", syncs, 3s, is_full: true, seconds: 16)
  check_new_faults("writes", writes, 5s, is_full: false, seconds: 3)
}
