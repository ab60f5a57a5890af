// What a read costs, in a designer's worked cases.

import ./settings { standard }
import ./stamped { Stamped }

test "a read's time goes by where its sectors are" {
  var stamped = Stamped(standard)
  stamped.write(0, 1024)
  stamped.write(1024)
  stamped.write(1026, 2)
  stamped.trim(1027, 1)

  // Five of these are dense and one is fast, and the rest have no data.
  expect stamped.read(1020, 10) == 110us
  expect stamped.read(5000, 10) == 0us
  stamped.check_data()
}
