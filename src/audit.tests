import ./solver

// test/run.sh audits the whole of a sound table.
test "a wrong verdict is found, for a finished game or one that goes on" {
  sound = solver.solve()
  at = each(0, 137_211, position_count - 1)
  expect checked_verdict(sound, at) == sound.verdict_at(at)

  for code in 1..=3 {
    var packed = copy sound.packed()
    shift = 2 * (at % 4)
    packed[at / 4] = (packed[at / 4] & ~(u8(0b11) << shift)) | (u8(code) << shift)
    forged = Table.from_packed(packed) else panic("every address has a verdict")
    if forged.verdict_at(at) == sound.verdict_at(at) { continue }
    expect checked_verdict(forged, at) fails :wrong_verdict(_)
  }
}
