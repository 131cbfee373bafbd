// The requests `detail` and `history`.
import server/scenarios { close, kill, power_loss, send_sigterm, write_bytes }
import ../main {
  Stop, ack, ask, happenings, history, listed_time, patient, receive, sample_map, start_again,
  start_controller, stop, stream, with_daemon,
}
import ../transcripts { masked }

// ## A fault's detail

test "a fault's detail counts its sets, has their last times, and is saved" with scenarios {
  with_daemon(() => {
    start_controller("0 0x1\n")
    latched_at = listed_time("fan_slow")
    expect ask("detail 1\n") == ["detail 1 sets=1 last_set={latched_at} last_cleared=-"]

    for words in ["0 0x0\n0 0x1\n0 0x0\n", "0 0x1\n"] { stream(words) }
    detail = ask("detail 1\n")
    expect masked(detail) == ["detail 1 sets=3 last_set=T last_cleared=T"]
    expect detail[0].split('=').list() is [_, _, last_set, last_cleared]
      and latched_at < last_cleared < last_set[..27]

    stop(each(Stop.all))
    start_again()
    expect ask("detail 1\n") == detail
  })
}

test "a request for detail is answered as of its turn" with scenarios {
  with_daemon(() => {
    start_controller("0 0x1\n0 0x0\n")
    expect masked(ask("detail 1\nack 1 ann\ndetail 1\ndetail 2\n"))
      == ["detail 1 sets=1 last_set=T last_cleared=T", "ok 1", "gone 1", "error unknown-id 2"]
  })
}

// ## The history

test "each start is in the history, and so is a clean stop" with scenarios {
  with_daemon(() => {
    first = history()
    expect masked(first) == ["events 1 oldest=1 newest=1", "1 T started"]

    stop(each(:kill, :power_loss))
    start_again()
    send_sigterm()
    power_loss()
    start_again()
    expect history()[1] == first[1]
    expect masked(history(2))
      == ["events 3 oldest=1 newest=4", "2 T started", "3 T stopped", "4 T started"]
  })
}

test "a word's events go from its lowest bit up, at the time that the list shows" with scenarios {
  with_daemon(patient, () => {
    stream("0 0x2\n")
    expect ack(1) == "ok 1"
    stream("0 0x5\n")
    expect happenings().last_items(4) == [
      "latched 2 minor fan_slow",
      "cleared 1 critical overtemperature",
      "unlatched 1 critical overtemperature sets=1",
      "latched 3 major coolant_low",
    ]
    expect history().last()?.contains(listed_time("coolant_low")) == true
  })
}

test "the history that follows an acknowledgment has its event" with scenarios {
  with_daemon(patient, () => {
    stream("0 0x1\n")
    replies = ask("ack 2 eve\nack 1 ann\nack 1 bob\nhistory\n")
    expect replies[..3] == ["error unknown-id 2", "ok 1", "ok 1"]
    expect replies.count(line => line.contains(" acknowledged ")) == 1
    expect replies[replies.size - 1].ends_with(" acknowledged 1 minor fan_slow by=ann")
  })
}

// Two faults come and go, and one of them comes back before it's acknowledged.
fn play_a_night() {
  for words in ["0 0x3\n", "0 0x1\n"] { stream(words) }
  expect ask("ack 2 ann\n") == ["ok 2"]
  for words in ["0 0x0\n", "0 0x1\n"] { stream(words) }
  expect ask("ack 1 bob\n") == ["ok 1"] and ask("ack 1 cy\n") == ["ok 1"]
  stream("0 0x0\n")
}

test "the history tells what came first, how often, and who acknowledged it" with scenarios {
  with_daemon(patient, () => {
    play_a_night()
    expect masked(ask(each("history 1\n", "history\n"))) == [
      "events 12 oldest=1 newest=12",
      "1 T started",
      "2 T controller up",
      "3 T latched 1 minor fan_slow",
      "4 T latched 2 critical overtemperature",
      "5 T cleared 2 critical overtemperature",
      "6 T acknowledged 2 critical overtemperature by=ann",
      "7 T unlatched 2 critical overtemperature sets=1",
      "8 T cleared 1 minor fan_slow",
      "9 T returned 1 minor fan_slow",
      "10 T acknowledged 1 minor fan_slow by=bob",
      "11 T cleared 1 minor fan_slow",
      "12 T unlatched 1 minor fan_slow sets=2",
    ]
  })
}

test "requests that are sent together are answered in order, up to a bad one" with scenarios {
  with_daemon(patient, () => {
    play_a_night()
    _ = receive("panel")
    reply = write_bytes("panel", "history 11\ndetail 1\nhistory 13\ndetail 3\nhistory 0\n", 1s)
    expect masked(reply.bytes().utf8_lossy().lines().map(line => copy line)) == [
      "events 2 oldest=1 newest=12",
      "11 T cleared 1 minor fan_slow",
      "12 T unlatched 1 minor fan_slow sets=2",
      "gone 1",
      "events 0 oldest=1 newest=12",
      "error unknown-id 3",
      "error bad-request",
    ]
    expect reply.is_closed()
  })
}

test "events stay as they were through restarts, though the map is edited" with scenarios {
  with_daemon(patient, () => {
    play_a_night()
    night = history()
    send_sigterm()
    scenarios.write_file("map.json", sample_map.replace("fan_slow", "fan_stalled"))
    start_again(patient)
    start_controller("0 0x1\n")
    morning = history()
    expect morning[1..13] == night[1..]
    expect masked(morning[13..])
      == ["13 T stopped", "14 T started", "15 T controller up", "16 T latched 3 minor fan_stalled"]

    kill()
    close("controller")
    start_again(patient)
    noon = history()
    expect noon[1..17] == morning[1..] and masked(noon[17..]) == ["17 T started"]
  })
}

test "a latch that chatters is only counted, even after a restart" with scenarios {
  with_daemon(patient, () => {
    pair = "0 0x2\n0 0x0\n"
    stream("1 0x1\n" + pair.repeat(250))
    fault = "2 critical overtemperature"
    expect happenings(3)
      == ["latched 1 critical door_interlock", "latched {fault}", "cleared {fault}"]
        + List.filled_by(98, i => if i % 2 == 0 { "returned {fault}" } else { "cleared {fault}" })
        + ["chattering {fault}"]

    details = ask("detail 1\ndetail 2\n")
    expect details[0] == "detail 1 sets=1 last_set={listed_time("door_interlock")} last_cleared=-"
    expect masked(details[1..]) == ["detail 2 sets=250 last_set=T last_cleared=T"]

    kill()
    start_again(patient)
    expect ask("detail 1\ndetail 2\n") == details
    start_controller(pair)
    expect ack(2) == "ok 2"
    expect masked(history(105)[1..]) == [
      "105 T started",
      "106 T controller up",
      "107 T acknowledged {fault} by=ann",
      "108 T unlatched {fault} sets=251",
    ]
  })
}
