// Works with a scene's numbers in the designer's own decimals, where binary would miss a tie.
import big { Integer }

// The digits that the designer wrote, and their power of ten.
pub fn as_written(number: F64) -> (Int, Int) {
  number.decimal_digits() else panic("a scene's numbers are finite")
}

// Two whole numbers that are to each other just as these are in the designer's decimals.
pub fn written_ratio(first: F64, second: F64) -> (Integer, Integer) {
  (first_digits, first_exponent) = as_written(first)
  (second_digits, second_exponent) = as_written(second)
  (ten, least_exponent) = (Integer.from_int(10), min(first_exponent, second_exponent))
  (
    ten.pow(first_exponent - least_exponent).mul_int(first_digits),
    ten.pow(second_exponent - least_exponent).mul_int(second_digits),
  )
}

// Rounds `digits` times ten to the `exponent` down to one significant digit, so 0.475 becomes 0.4.
pub fn first_digit_only(digits: i128, exponent: Int) -> F64 {
  require digits >= 0

  var kept = digits, dropped = 0
  while kept >= 10 {
    kept /= 10
    dropped += 1
  }

  F64.from_decimal(Int(kept), exponent + dropped)
}

expect first_digit_only(475, -3) == 0.4
expect first_digit_only(10, 0) == 10.0
expect first_digit_only(199_999_999_999_999_999, -17) == 1.0
