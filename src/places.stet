// Who gives way when every subscriber's place is taken and another connects.
//
// A connection that was leaked looks just like a quiet logger's, since the system accepts what's
// sent to it. So no timeout can find it, and it's judged by its address and its age.

// It stands for one IPv4 address or one IPv6 /64.
pub type Address = u64

pub data Place {
  number: Int,  // It counts up in the order of connecting.
  address: Address?,
  heard_at: MonotonicTime,  // when it last sent a request, or else connected
}

spec fn held_by(places: [Place], address: Address?) -> [Place] {
  places.filter(place => place.address == address)
}

spec fn newer_half(places: [Place]) -> [Place] { places[places.size / 2..] }

// The older half of an address's places are kept, so that a leak doesn't push out the subscribers
// on the same machine that were there before it.
pub fn to_give_up(places: [Place]) -> Place? {
  proved require every i in 1..places.size { places[i - 1].number <= places[i].number }

  // Nobody can keep a newcomer out by holding more than one place.
  claim (result is none) == every place in places { held_by(places, place.address).size == 1 }

  // No address loses its only place, or loses one while another address holds more.
  claim if result is some(chosen) {
    held_by(places, chosen.address).size > 1 and every place in places {
      held_by(places, place.address).size <= held_by(places, chosen.address).size
    }
  }

  // It's the quietest in the newer half of that address's places.
  claim if result is some(chosen) {
    newer_half(held_by(places, chosen.address)).has(chosen)
      and every place in newer_half(held_by(places, chosen.address)) {
        chosen.heard_at <= place.heard_at
      }
  }

  var counts = Map<Address?, Int>()
  for at, place in places {
    invariant every address: Address? {
      (counts.get(address) else 0) == held_by(places[..at], address).size
    }

    counts.increment(place.address)
  }

  prove every place in places {
    counts.get(place.address) == held_by(places, place.address).size
  }

  busiest = try places.max_by(place => counts[place.address])
  crowd = places.filter(place => place.address == busiest.address)
  if crowd.size == 1 { return none }
  crowd[crowd.size / 2..].min_by(place => place.heard_at)
}
