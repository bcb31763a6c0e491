// Lemmas for the loops that visit a word's set bits, lowest first.
import masks

pub proof fn first_bit_goes(word: u64) {
  spec first = word.trailing_zeros()
  spec rest = masks.clear_first_set_bit(word)

  claim first == masks.first_set_bit(word) and (word == 0 or has_bit(word, first)) by bits
  claim every k in 0..64 {
    has_bit(rest, k) == (has_bit(word, k) and k > first) and (k >= first or not has_bit(word, k))
  } by bits

  claim every k in 0..64 { rest != 0 or not has_bit(rest, k) } by bits
}
