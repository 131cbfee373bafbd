// The controller's status registers, and the bits in them.

pub type Register = u8

pub const word_size = 64

// Position 0 is the least significant bit.
pub type Position = Int where 0 <= it < word_size

pub data Bit { register: Register, position: Position }

// What a fault comes from. A line that can't be read may have held any bit.
pub type Source = bit(Bit) | unreadable_line

// The whole of one register, as the controller reported it.
pub data Reading { register: Register, word: u64 }

pub fn Reading.is_set(self, position: Position) -> Bool {
  claim result == ((@word & (u64(1) << position)) != 0)

  ((@word >> position) & 1) == 1
}

expect Reading { register: 0, word: 0b10 }.is_set(1)
expect not Reading { register: 0, word: 0b10 }.is_set(0)
expect Reading { register: 0, word: 0x8000_0000_0000_0000 }.is_set(63)
