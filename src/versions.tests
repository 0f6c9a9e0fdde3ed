const rising: List<Text> = [
  "1.0~~", "1.0~rc1", "1.0", "1.0-1~bpo1", "1.0-1", "1.0-1+deb12u2", "1.0-1+deb12u10", "1.0-2",
  "1.0a-1", "1.0+dfsg-1", "1.0.1", "1.9", "1.10", "1.99999999999999999999", "2", "1:0.1", "10:0",
]

test "each version is newer than all those before it" {
  for i, version in rising {
    for j, other in rising { expect is_newer(version, other) == (i > j) }
  }
}

test "leading zeros make no difference" { expect compare("0:1.02", "1.2") == 0 }

test "of any two texts, at most one is newer" (a: Text, b: Text) {
  expect compare(a, b) == -compare(b, a)
}

test "a version may have letters outside ASCII" { expect is_newer("1-März2", "1-März1") }
