// The least and the most that something can be. A profile's heights fit in `Bounds`, and a count of
// points needs `BigBounds`.
import big

pub data Bounds { least: i128, most: i128 }

pub spec fn Bounds.allow(self, height: Int) -> Bool { @least <= height <= @most }

pub fn Bounds.exactly(height: i128) -> Bounds { Bounds { least: height, most: height } }

pub fn Bounds.plus(self, other: Bounds) -> Bounds {
  Bounds { least: @least + other.least, most: @most + other.most }
}

pub fn Bounds.joined_to(self, other: Bounds) -> Bounds {
  Bounds { least: min(@least, other.least), most: max(@most, other.most) }
}

// Returns bounds that allow all that any of these do.
pub fn widest(all: [Bounds]) -> Bounds {
  claim every bounds in all { result.least <= bounds.least and bounds.most <= result.most }

  var joined = all.first() else Bounds.exactly(0)
  for bounds in all { joined = joined.joined_to(bounds) }
  joined
}

pub data BigBounds { least: big.Nat, most: big.Nat }

pub spec fn BigBounds.allow(self, count: Int) -> Bool { @least.value() <= count <= @most.value() }

pub fn BigBounds.exactly(take count: big.Nat) -> BigBounds {
  BigBounds { least: count, most: count }
}

pub fn BigBounds.of(heights: Bounds) -> BigBounds {
  BigBounds { least: as_count(heights.least), most: as_count(heights.most) }
}

pub fn BigBounds.plus(self, other: BigBounds) -> BigBounds {
  BigBounds { least: @least.add(other.least), most: @most.add(other.most) }
}

pub fn BigBounds.joined_to(take self, take other: BigBounds) -> BigBounds {
  BigBounds {
    least: if @least.compare(other.least) <= 0 { @least } else { other.least },
    most: if @most.compare(other.most) >= 0 { @most } else { other.most },
  }
}

pub fn BigBounds.is_exact(self) -> Bool { @least == @most }

pub fn BigBounds.spread(self) -> big.Nat {
  @most.checked_sub(@least) else panic("least is at most most")
}

fn as_count(height: i128) -> big.Nat {
  require height >= 0
  claim result.value() == height

  if u64.of(height) is some(small) { return big.Nat.from_u64(small) }
  (high, low) = (u64(height / (1 << 63)), u64(height % (1 << 63)))
  big.Nat.from_u64(high).shl(63).add(big.Nat.from_u64(low))
}

// No ridge is as high as 2^120, so larger counts all compare with its heights alike.
pub fn as_height(count: big.Nat) -> i128 {
  if count.bit_length() > 120 { return 1 << 120 }
  limbs = count.low_limbs(2)
  (i128(limbs[1]) << 64) + limbs[0]
}
