test "tenths are rounded as to_fixed does, on both sides of every tie" {
  for twentieths in 0..5000 {
    exact = F64(twentieths) / 20.0
    for decibels in [exact, exact.nextafter(0.0), exact.nextafter(1000.0)] {
      var cell = [u8(' '); 5]
      put_tenths(edit cell, 5, tenths_in(decibels))
      expect cell.utf8_lossy() == decibels.to_fixed(1).pad_start(5)
    }
  }
}
