const now = Range { earliest: 1000, latest: 2000 }

test has_passed {
  999, now  => true
  1000, now => false
  1500, now => false
  2001, now => false
}

test wait_until_passed {
  999, now, 200                         => 0
  1000, now, 200                        => 2
  2000, now, 0                          => 1002
  1_000_800, now, 200                   => 1_000_002
  253_402_300_799_999_999, now, 100_000 => 281_558_111_999_998_889
}
