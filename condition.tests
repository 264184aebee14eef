test "each size holds the numbers up to its limits, and no more" {
  (size, most_unsigned, most_signed) = each(
    (1, u64(255), 127),
    (2, 65_535, 32_767),
    (3, 16_777_215, 8_388_607),
    (7, 0xff_ffff_ffff_ffff, 0x7f_ffff_ffff_ffff),
  )

  expect Number.unsigned(most_unsigned).fits(size)
  expect not Number.unsigned(most_unsigned + 1).fits(size)
  expect Number.signed(most_signed).fits(size) and Number.signed(-most_signed - 1).fits(size)
  expect not Number.signed(most_signed + 1).fits(size)
  expect not Number.signed(-most_signed - 2).fits(size)
}

test "8 bytes hold every number" (number: Number) { expect number.fits(8) }

fn is_met(whole: u64, size: WholeSize, relation: Relation, number: Number) -> Bool {
  Comparison { relation, number }.is_met_by(whole, size)
}

test is_met {
  7, 1, :equal, :unsigned(7)                                 => true
  7, 1, :not_equal, :unsigned(7)                             => false
  7, 1, :less, :unsigned(7)                                  => false
  7, 1, :greater, :unsigned(7)                               => false
  0xff, 1, :equal, :signed(-1)                               => true
  0xff, 2, :equal, :signed(-1)                               => false
  0x7f_ffff, 3, :less, :signed(0)                            => false
  0x80_0000, 3, :less, :signed(-8_388_607)                   => true
  0x80_0000, 3, :greater, :unsigned(8_388_607)               => true
  u64.max_value(), 8, :greater, :unsigned(0)                 => true
  u64.max_value(), 8, :greater, :signed(0)                   => false
  0x8000_0000_0000_0000, 8, :equal, :signed(Int.min_value()) => true
}
