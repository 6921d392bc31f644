// Shows that a numeral keeps its value when it's rewritten as a program would write it.

part of numerals

proof fn plain_spells_the_same(
  numeral: [u8],
  mark: u8,
  end: Int,
  point: Int,
  plain: [u8],
  value: Number,
) {
  require mark is '.' | ',', not numeral.starts_with("-")
  require end == (numeral.find_where(byte => byte is 'e' | 'E') else numeral.size)
  require point == (numeral[..end].find_where(byte => byte == mark) else end)
  require plain
    == digits_in(numeral[..point]) + "." + numeral[min(point + 1, end)..end] + numeral[end..]
  require spells(plain, '.', value)

  claim spells(numeral, mark, value)

  whole = digits_in(numeral[..point])
  fraction = numeral[min(point + 1, end)..end]
  mantissa = whole + "." + fraction
  prove (plain.find_where(byte => byte is 'e' | 'E') else plain.size) == mantissa.size
  prove (mantissa.find_where(byte => byte == '.') else mantissa.size) == whole.size
  prove plain[..mantissa.size] == mantissa
  prove not plain.starts_with("-")
  prove if end < numeral.size { plain[mantissa.size + 1..] == numeral[end + 1..] }
  prove digits_in(whole) == whole
  prove digits_in(mantissa) == whole + digits_in(fraction)
  prove digits_in(mantissa[whole.size..]) == digits_in(fraction)
  prove digits_in(numeral[..end][point..]) == digits_in(fraction)
  prove digits_in(numeral[..end]) == whole + digits_in(fraction)
}
