// Rows of 64 bytes, each of which is one vector on a processor that has AVX-512.

pub const width = 64

pub type Row = [u8; width]

pub inline fn row_of(lane: fn(Int) -> u8) -> Row {
  var row = [u8(0); width]
  for k in 0..width { row[k] = lane(k) }
  row
}

// Each lane of `from` names a lane of `row`, in its low six bits. This is one instruction.
pub inline fn shuffled(row: Row, from: Row) -> Row {
  claim every k in 0..width { result[k] == row[from[k] % width] }

  row_of(k => row[Int(from[k] & 63)])
}

pub inline fn load(bytes: [u8], at: Size) -> Row {
  require at + width <= bytes.size
  claim every k in 0..width { result[k] == bytes[at + k] }

  row_of(k => bytes[at + k])
}

pub inline fn store(edit bytes: [u8], at: Size, row: Row) {
  require at + width <= bytes.size
  claim every i in 0..bytes.size {
    bytes[i] == if at <= i < at + width { row[i - at] } else { (old bytes)[i] }
  }

  for k in 0..width { bytes[at + k] = row[k] }
}
