import /tests/shapes { cube }

test "a shell's form and volume allow for its holes" {
  (missing, form, volume) = each((0, Form.closed, 1000.0), (2, :open, 1000.0), (10, :sheet, 0.0))
  surface = Surface(cube(0, 10).without(number => number < missing).model())
  measured = of(surface, surface.shells[0], rims.of(surface, surface.shells[0]))
  expect measured.form == form and (measured.volume - volume).abs() < 1e-9
}
