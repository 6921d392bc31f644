// Shows that the parts which `decimal.split` finds stand for the same number as their text.

part of number

spec fn equals_written(number: Number, written: decimal.Written) -> Bool {
  magnitude = value_of_digits(written.whole.bytes + written.fraction.bytes, 10)
  signed = if written.is_negative { -magnitude } else { magnitude }
  zeros = 18 + written.exponent - written.fraction.size

  // A huge exponent is clamped, which only zero can survive.
  number.units * 10.power(-zeros) == signed * 10.power(zeros)
    and ((magnitude == 0 and number.units == 0) or -(1 << 56) < written.exponent < 1 << 56)
}

spec fn is_all_digits(text: [u8]) -> Bool {
  every byte in text { '0' <= byte <= '9' }
}

proof fn leading_zeros(digits: [u8], start: Int) {
  require 0 <= start <= digits.size, every at in 0..start { digits[at] == '0' }

  claim value_of_digits(digits, 10) == value_of_digits(digits[start..], 10)
}

proof fn trailing_zeros(digits: [u8], stop: Int) {
  require 0 <= stop <= digits.size, every at in stop..digits.size { digits[at] == '0' }

  claim value_of_digits(digits, 10)
    == value_of_digits(digits[..stop], 10) * 10.power(digits.size - stop)
}

proof fn zeros_only_scale(written: decimal.Written, digits: [u8], exponent: Int) {
  require is_all_digits(written.whole) and is_all_digits(written.fraction)
  require written.significant().0 == digits, written.significant().1 == exponent

  spec all = written.whole.bytes + written.fraction.bytes
  spec dropped = exponent - written.scale()

  claim is_all_digits(digits)
  claim digits.is_empty() or 0 <= dropped <= all.size
  claim value_of_digits(all, 10) == value_of_digits(digits, 10) * 10.power(dropped)

  stop = all.trim_end_chars("0").size
  prove digits == all.trim_chars("0")
  prove digits.is_empty() or dropped == all.size - stop
  trailing_zeros(all, stop)
  leading_zeros(all[..stop], stop - digits.size)
}

proof fn few_digits_fit(digits: [u8]) {
  require is_all_digits(digits), digits.size <= max_digits

  claim value_of_digits(digits, 10) <= max_units

  prove every size in 0..=digits.size { value_of_digits(digits[..size], 10) < 10.power(size) }

  power_grows_with_exponent(10, digits.size, max_digits)
}

proof fn shifts_combine(count: Int, dropped: Int, zeros: Int) {
  require dropped >= 0, dropped + zeros >= 0

  claim count * 10.power(dropped + zeros) * 10.power(-zeros)
    == count * 10.power(dropped) * 10.power(zeros)

  if zeros >= 0 {
    power_of_sum(10, dropped, zeros)
  } else {
    power_of_sum(10, dropped + zeros, -zeros)
  }
}

proof fn more_zeros_only_grow(count: Int, fewer: Int, more: Int) {
  require 0 <= fewer <= more

  claim if count >= 0 { count * 10.power(fewer) <= count * 10.power(more) }
  claim if count <= 0 { count * 10.power(fewer) >= count * 10.power(more) }
}

proof fn parts_spell_the_same(text: Str, written: decimal.Written, number: Number) {
  require decimal.split(text) is some(parts) and identical(parts, written)
  require equals_written(number, written)

  claim spells(text, '.', number)

  end = text.bytes.find_where(byte => byte is 'e' | 'E') else text.size
  sign = Int(text.starts_with("-") or text.starts_with("+"))
  (whole, fraction) = (written.whole.bytes, written.fraction.bytes)
  prove written.is_negative == text.starts_with("-")
  prove is_all_digits(whole) and is_all_digits(fraction)
  prove if end == text.size {
    written.exponent == 0
  } else {
    parsed_int(text.bytes[end + 1..]) is some(exponent)
      and written.exponent == max(-(1 << 56), min(exponent, 1 << 56))
  }

  prove text.bytes[..end] == text.bytes[..sign] + whole + "." + fraction
    or (text.bytes[..end] == text.bytes[..sign] + whole and fraction.is_empty())
  digits_of_mantissa(text.bytes[..end], text.bytes[..sign], whole, fraction)
}

proof fn digits_of_mantissa(mantissa: [u8], sign: [u8], whole: [u8], fraction: [u8]) {
  require is_all_digits(whole), is_all_digits(fraction), every byte in sign { byte is '+' | '-' }
  require mantissa == sign + whole + "." + fraction
    or (mantissa == sign + whole and fraction.is_empty())

  spec point = mantissa.find_where(byte => byte == '.') else mantissa.size

  claim digits_in(mantissa) == whole + fraction
  claim digits_in(mantissa[point..]) == fraction

  prove digits_in(sign).is_empty() and digits_in(whole) == whole and digits_in(fraction) == fraction
}
