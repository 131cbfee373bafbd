import system { FakeDisk }
import ./history { History }
import ./journal { Journal }

with Fs, Disk, FileInfo, FileControl = FakeDisk.new()

// Opens the data, saves `count` more events, and returns the history.
fn save_events(count: Int, makes_checkpoint: Bool = false) -> History {
  with Handover = mailbox.Mailbox() {
    (writer, contents) = open("data")
    restored = mailbox.wait_for_restored() else panic("the data has been opened")
    with wal.Wal = take writer, FileContents = take contents {
      tasks.cancel_when(() => {
        var journal = Journal(restored)
        for _ in 0..count {
          journal.note_event(Moment.epoch(), "e{journal.unwritten_events.next_number}")
        }

        journal.save(restored.latches, 5s, () => _ = tasks.sleep(forever))
        expect journal.is_up_to_date()
        if makes_checkpoint { expect wal.checkpoint_now() }
        journal.history
      }, keep_saving)
    }
  }
}

test "the newest events keep their numbers and texts through checkpoints and restarts" {
  set_time_limit(120s)
  counts: List<Int> = each([1], [2, 0, 2500, 1], [99_999, 3, 2], [5, 100_007, 1], [100_007])
  makes_checkpoint = each(false, true)
  for count in counts { _ = save_events(count, makes_checkpoint) }

  kept = save_events(0)
  expect kept.next_number == counts.sum() + 1 and kept.events.size == min(counts.sum(), 100_000)
  for at, event in kept.events { expect event.value.ends_with(" e{kept.first_number() + at}") }
}
