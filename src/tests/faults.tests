// The faults that tests put in a disc's way.

// Flips one bit of a sector, so a second call undoes it.
pub fn damage_sector(edit image: [u8], address: Int, offset: Int = 0) {
  image[address * 4096 + offset] ^= 1
}
