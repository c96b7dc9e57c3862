// Cases of cleaning, worked out by hand.
import kilnfilter { Temperature, clean }
import ./helpers { coldest, hottest, windows }

test "a spike goes, and the drop from an open door stays" {
  expect clean([9000, 9000, 32000, 9000, 9000, 6500, 6500, 6500], 3)
    == [9000, 9000, 9000, 9000, 9000, 6500, 6500, 6500]
}

test "a spike shorter than half the window disappears, wherever it is" {
  window = each(windows)
  wild = each(coldest, hottest)
  steady = List.filled(45, Temperature(9000))
  for length in 1..=window / 2 {
    for start in 0..=steady.size - length {
      var log = copy steady
      log[start..start + length].fill(wild)
      expect clean(log, window) == steady
    }
  }
}

test "a jump between lasting temperatures is untouched, wherever it is" {
  window = each(windows)
  after = each(Temperature(6500), 9001, coldest, hottest)
  lasting = window / 2 + 1
  for moment in lasting..=45 - lasting {
    log = List.filled_by(45, at => if at < moment { Temperature(9000) } else { after })
    expect clean(log, window) == log
  }
}

test "a door that's open for just over half the window stays visible" {
  window = each(windows)
  var log = List.filled(45, Temperature(9000))
  log[20..20 + window / 2 + 1].fill(6500)
  expect clean(log, window) == log
}
