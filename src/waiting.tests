with Waiting = WaitingRoom.new()

fn places_for(caller: Addr, count: Int) -> List<Place> {
  var places = List<Place>()
  for _ in 0..count {
    if Waiting.enter(caller) is some(place) { places.push(place) }
  }

  places
}

test "an address has 100 places, however it's written, and gets back those that it leaves" {
  var held = places_for(:v4(1), 150)
  expect held.size == 100
  expect Waiting.enter(:v6(0, 0xFFFF_0000_0001)) is none and Waiting.enter(:v4(2)) is not none

  held.truncate(97)
  expect places_for(:v4(1), 150).size == 3 and held.size == 97
}

test "all addresses together have 900" {
  var held = List<Place>()
  for caller in 0..20 { held.append(places_for(:v4(u32(caller)), 60)) }
  expect held.size == 900

  held.truncate(890)
  expect places_for(:v4(99), 60).size == 10 and held.size == 890
}
