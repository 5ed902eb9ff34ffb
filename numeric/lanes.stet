// The vector type that all the fast code is written in.

pub const lane_count = 16

// One AVX-512 register, two of AVX2's or four of arm64's.
pub type Lanes = [F32; lane_count]

pub const zeros: Lanes = [F32(0); lane_count]

pub inline fn plus(a: Lanes, b: Lanes) -> Lanes {
  var out = zeros
  for k in 0..lane_count { out[k] = a[k] + b[k] }
  out
}

pub inline fn minus(a: Lanes, b: Lanes) -> Lanes {
  var out = zeros
  for k in 0..lane_count { out[k] = a[k] - b[k] }
  out
}

pub inline fn product(a: Lanes, b: Lanes) -> Lanes {
  var out = zeros
  for k in 0..lane_count { out[k] = a[k] * b[k] }
  out
}

// Returns `sum + a * b`.
pub inline fn plus_product(sum: Lanes, a: Lanes, b: Lanes) -> Lanes {
  var out = zeros
  for k in 0..lane_count { out[k] = a[k].mul_add(b[k], sum[k]) }
  out
}

// Returns `sum - a * b`.
pub inline fn minus_product(sum: Lanes, a: Lanes, b: Lanes) -> Lanes {
  var out = zeros
  for k in 0..lane_count { out[k] = (-a[k]).mul_add(b[k], sum[k]) }
  out
}

pub inline fn larger(a: Lanes, b: Lanes) -> Lanes {
  var out = zeros
  for k in 0..lane_count {
    out[k] = if a[k] > b[k] { a[k] } else { b[k] }
  }

  out
}

// Lane k gets the number that's `turn` lanes further on, around the end.
pub inline fn turned(vector: Lanes, turn: Size) -> Lanes {
  var out = zeros
  for k in 0..lane_count { out[k] = vector[(k + turn) & 15] }
  out
}

// Sixteen vectors.
pub type Square = [Lanes; lane_count]

pub const zero_square: Square = [zeros; lane_count]

// Returns the vectors that have `column(k)` in lane k.
pub inline fn transposed(column: fn(Int) -> Lanes) -> Square {
  var columns = zero_square, out = zero_square
  for k in 0..lane_count { columns[k] = column(k) }
  for r in 0..lane_count {
    for k in 0..lane_count { out[r][k] = columns[k][r] }
  }

  out
}

pub inline fn scaled(vector: Lanes, factor: F32) -> Lanes {
  var out = zeros
  for k in 0..lane_count { out[k] = vector[k] * factor }
  out
}

// Returns `sum + vector * factor`.
pub inline fn plus_scaled(sum: Lanes, vector: Lanes, factor: F32) -> Lanes {
  var out = zeros
  for k in 0..lane_count { out[k] = factor.mul_add(vector[k], sum[k]) }
  out
}

// A vector in 64 bits.
pub type Wide = [F64; lane_count]

pub const wide_zeros: Wide = [0.0; lane_count]

pub inline fn widened(vector: Lanes) -> Wide {
  var narrow = copy vector, out = wide_zeros
  for k in 0..lane_count { out[k] = F64(narrow[k]) }
  out
}

// Returns `sum + vector * factor`.
pub inline fn wide_plus_scaled(sum: Wide, vector: Wide, factor: F64) -> Wide {
  var out = wide_zeros
  for k in 0..lane_count { out[k] = factor.mul_add(vector[k], sum[k]) }
  out
}

// Adds in pairs, since a plain sum's sixteen steps would each wait for the one before.
pub inline fn total(numbers: Wide) -> F64 {
  var halves = [0.0; 8], quarters = [0.0; 4]
  for k in 0..8 { halves[k] = numbers[k] + numbers[k + 8] }
  for k in 0..4 { quarters[k] = halves[k] + halves[k + 4] }
  (quarters[0] + quarters[2]) + (quarters[1] + quarters[3])
}
