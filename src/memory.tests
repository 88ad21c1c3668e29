test satellites_that_fit {
  16 << 20 => 5_461
  1 << 30  => 349_525
  3 << 30  => 1_000_000
  1 << 40  => 1_000_000
  none     => 1_000_000
}

test megabytes_for {
  10_922    => 32
  10_923    => 33
  1_000_000 => 2_930
}
