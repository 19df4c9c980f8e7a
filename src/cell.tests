import ./fixtures { readings_of }

test "the scraps of one version vote" {
  expect verdict(readings_of(""), "1") == :unseen
  expect verdict(readings_of("1T 1T"), "1") == :agreed('T')
  expect verdict(readings_of("1. 1T 1T"), "1") == :majority('T')
  expect verdict(readings_of("1. 1T 1# 1T"), "1") == :majority('T')
  expect verdict(readings_of("1. 1T"), "1") == :tied
  expect verdict(readings_of("1# 1. 1T 1. 1T"), "1") == :tied
}

test "unknown cells neither agree nor conflict" {
  expect combined(readings_of("1? 1?")) == :unknown
  expect verdict(readings_of("1? 1? 1T"), "1") == :agreed('T')
  expect combined(readings_of("1? 2T")) == :tile('T')
  expect not has_conflict(readings_of("1? 1T")) and not has_disagreement(readings_of("1? 2T"))
}

test "versions never outvote each other" {
  readings = readings_of("1T 1T 1T 2#")
  expect in_version(readings, "1") == :tile('T') and in_version(readings, "2") == :tile('#')
  expect combined(readings) == :differing
  expect has_disagreement(readings) and not has_conflict(readings)
  expect combined(readings_of("1T 2# 3T")) == :differing
}

test "one version doesn't break another's tie, or fill its gap" {
  expect combined(readings_of("2T 2T 1T 1#")) == :tied
  expect in_version(readings_of("1? 2T"), "1") == :unknown
}

test "an outvoted scrap is still a conflict" {
  readings = readings_of("1T 1T 1# 2T")
  expect combined(readings) == :tile('T') and has_conflict(readings)
}

test "the same majority in every version is shown" {
  expect combined(readings_of("1T 1T 1# 2. 2T 2T 3?")) == :tile('T')
}

type OneOfThree = Int where 0 <= it <= 2

test "the order of the scraps doesn't matter" (picks: List<(OneOfThree, OneOfThree)>) {
  readings =
    readings_of(picks.map(((version, tile)) => "{version}{["T", "#", "?"][tile]} ").join(""))
  expect combined(readings) == combined(readings.reversed())
  expect verdict(readings, "1") == verdict(readings.reversed(), "1")
}

test "a town square that everyone photographed is decided quickly" {
  readings = readings_of("1T ".repeat(2000) + "1# 2T")
  expect combined(readings) == :tile('T')
}
