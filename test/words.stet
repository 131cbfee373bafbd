// The controller's lines for many registers at once, for the scripts here and the tests in src/.

pub const all_bits = "0xffffffffffffffff"

// The tests' maps only name bits in the registers below this.
const first_unmapped_register = 2

// A line for each of `count` registers, which sets all of its bits unless `word` says otherwise.
pub fn fill_registers(
  count: Int,
  word: Str = all_bits,
  from: Int = first_unmapped_register,
) -> Text {
  List.filled_by(count, i => "{from + i} {word}\n").join("")
}
