// However slow its disk is, the built daemon lists a new fault within a second. slow/disk.stet has
// longer runs.
import ./strace { check_new_faults, syncs, writes }

// Every call that names a file, or that's only made on one.
const every_call = "%file,%fstat,/sync,/^p(read|write),ftruncate,fallocate,flock,getdents64"

fn main() {
  // So long a list is compacted after a few saves.
  check_new_faults("syncs", syncs, 3s, is_full: true, seconds: 16)
  check_new_faults("writes", writes, 5s, is_full: false, seconds: 3)
  check_new_faults("all", every_call, 700ms, is_full: true, seconds: 12)
}
