// A mask in no more memory than it needs, which is how the board and the window hold them.
import ./patch { Mask }

// For masks that fit in 2, 3, 4, 5 or 8 `bytes`. Three are stored as four, which take one load, and
// the others as they are. That's worked out here since an array's size can't call a function.
pub type Packed<bytes> { stored: [u8; max(bytes, min(2 * bytes - 2, 4))] = zeros() }

inline fn zeros<size>() -> [u8; size] { [0; size] }

pub spec fn can_hold<bytes>(mask: Mask) -> Bool { mask < 1 << (8 * Packed<bytes> {}.stored.size) }

pub spec fn unpacked<bytes>(masks: [Packed<bytes>]) -> [Mask] {
  opaque

  claim result.size == masks.size
  claim every at in 0..masks.size { result[at] == masks[at].mask() }

  masks.map(packed => packed.mask())
}

pub inline fn Packed.of<bytes>(mask: Mask) -> Packed<bytes> {
  claim if can_hold<bytes>(mask) { result.mask() == mask }

  var packed = Packed<bytes> {}
  packed.set(mask)
  packed
}

// It keeps only those bytes, since the rest of a sample's masks are zero.
pub inline fn Packed.set<bytes>(edit self, mask: Mask) {
  claim if can_hold<bytes>(mask) { @mask() == mask }

  if bytes == 2 {
    @stored.store_le16(0, u16.wrap(mask))
  } else if bytes <= 4 {
    @stored.store_le32(0, u32.wrap(mask))
  } else if bytes == 5 {
    @stored.store_le32(0, u32.wrap(mask))
    @stored[4] = patch.byte_of(mask, 4)
  } else {
    @stored.store_le64(0, mask)
  }
}

// Each load matches one of `set`'s stores, or it would have to wait for them to reach the cache.
pub inline fn Packed.mask<bytes>(self) -> Mask {
  claim can_hold<bytes>(result)

  if bytes == 2 {
    @stored.load_le16(0)
  } else if bytes <= 4 {
    @stored.load_le32(0)
  } else if bytes == 5 {
    u64(@stored.load_le32(0)) | (u64(@stored[4]) << 32)
  } else {
    @stored.load_le64(0)
  }
}

pub inline fn Packed.byte<bytes>(self, at: Int) -> u8 {
  require 0 <= at < bytes
  claim result == u8.wrap(@mask() >> (8 * at))

  @stored[at]
}

test "a mask that fits reads back the same" (mask: Mask) {
  expect Packed.of<2>(mask >> 48).mask() == mask >> 48
  expect Packed.of<3>(mask >> 40).mask() == mask >> 40
  expect Packed.of<4>(mask >> 32).mask() == mask >> 32
  expect Packed.of<5>(mask >> 24).mask() == mask >> 24
  expect Packed.of<8>(mask).mask() == mask
}
