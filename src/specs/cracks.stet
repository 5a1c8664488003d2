// What a crack map keeps true of its tiles and their places.
part of cracks

// Whether the vertex is in a picture of the largest size, or on its frame.
pub fn Vertex.is_possible(self) -> Bool { 0 <= @x < 1 << 31 and 0 <= @y < 1 << 31 }

spec fn number_in(near: [u32], far: Map<Int, Int>, key: Int) -> Int {
  if 0 <= key < near.size { Int(near[key]) } else { far.get(key) else 0 }
}

spec fn is_key(key: Int, band_width: Int) -> Bool { 0 <= key < (1 << 27) * band_width }
