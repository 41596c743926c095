fn look(contents: u8 = 0, age: Duration = 1h, open_file: Text? = none) -> Look {
  taken = Moment.from_seconds(1_800_000_000)
  :seen(Snapshot { taken, fingerprint: [contents; 32], last_write: taken - age, open_file })
}

test "an old folder that stays the same is quiet" { expect between(look(), look(), 5m) == :quiet }

test "any sign of life counts" {
  expect between(look(), look(contents: 1), 5m) == :changed
  expect between(:in_flux, look(), 5m) == :changed
  expect between(look(), :in_flux, 5m) == :changed
  expect between(look(), look(open_file: "a.log"), 5m) == :open("a.log")
  expect between(look(), :unreadable("denied"), 5m) == :unknown("denied")
  expect between(:unreadable("denied"), look(), 5m) == :unknown("denied")
}

test "a write is recent until the settling time is up, even if it's dated in the future" {
  expect between(look(), look(age: 299s), 5m) == :recent(299s)
  expect between(look(), look(age: 5m), 5m) == :quiet
  expect between(look(), look(age: 0s - 9000h), 5m) == :recent(0s - 9000h)
  expect between(look(), look(age: 0s - 9000h), 0s) == :quiet
}
