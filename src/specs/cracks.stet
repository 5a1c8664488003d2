// What a crack map keeps true of its tiles and their places.
part of cracks

spec fn number_in(near: [u32], far: Map<Int, Int>, key: Int) -> Int {
  if 0 <= key < near.size { Int(near[key]) } else { far.get(key) else 0 }
}

pub spec fn CrackMap.number_at(self, x: Int, y: Int) -> Int {
  claim 0 <= result < @tiles.size

  number_in(@near_numbers, @far_numbers, (y >> 5) * @band_width + (x >> 6))
}

spec fn is_key(key: Int, band_width: Int) -> Bool { 0 <= key < (1 << 27) * band_width }

spec fn CrackMap.is_place(self, place: Place) -> Bool {
  0 < place.number < @keys.size
    and place.left == @keys[place.number] % @band_width * tile_width
    and place.top == @keys[place.number] / @band_width * band_height
}

spec fn are_in_order(places: [Place]) -> Bool {
  (every place in places { place.top % band_height == 0 }) and every j in 0..places.size {
    every i in 0..j {
      places[i].top < places[j].top
        or (places[i].top == places[j].top and places[i].left < places[j].left)
    }
  }
}

// Whether these are the places of all of its tiles, in reading order.
pub spec fn CrackMap.has_places(self, places: [Place]) -> Bool {
  opaque
  places.size < @tiles.size
    and are_in_order(places)
    and (every place in places { @is_place(place) })
    and every number in 1..@tiles.size {
      any place in places { place.number == number }
    }
}

pub spec fn band_at(places: [Place], y: Int) -> [Place] {
  places.filter(place => place.top == y - y % band_height)
}

// Whether these are some of its tiles, from left to right.
pub spec fn CrackMap.has_band(self, band: [Place]) -> Bool {
  band.size < 1 << 32
    and (every place in band { place.number < @tiles.size and place.left < 1 << 31 })
    and every j in 0..band.size {
      every i in 0..j { band[i].left < band[j].left }
    }
}

pub proof fn band_is_found(cracks: CrackMap, places: [Place], y: Int) {
  require cracks.has_places(places), 0 <= y < 1 << 31
  claim cracks.has_band(band_at(places, y)), band_of(places, y) == band_at(places, y)
}

// A tile that's found below or above a listed one is listed too.
pub proof fn tile_is_listed(cracks: CrackMap, places: [Place], place: Place, y: Int) {
  require cracks.has_places(places), places.has(place), 0 <= y < 1 << 31

  spec number = cracks.number_at(place.left, y)
  claim number == 0
    or any other in band_at(places, y) { other.number == number and other.left == place.left }
}

proof fn keys_are_in_reading_order(one: Int, other: Int, band_width: Int) {
  require 0 <= one < other, band_width > 0
  claim one / band_width < other / band_width
    or (one / band_width == other / band_width and one % band_width < other % band_width)
}
