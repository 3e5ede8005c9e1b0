expect parse_ground_unit("M") == GroundUnit { motion: :displacement, length: :meter }
expect parse_ground_unit("nm/sec") == GroundUnit { motion: :velocity, length: :nanometer }
expect parse_ground_unit(each("M/S**2", "m/s/s", "m/s²", "g"))?.motion == Motion.acceleration
expect parse_ground_unit(each("PA", "V", "")) is none

test "a sensor's gain is brought to volts for each m/s" {
  (value, unit) =
    each((1500.0, "V/(m/s)"), (1500.0, "V·s/m"), (15.0, "volts per cm/s"), (1500.0, "mV/mm/s"))
  found = convert_gain(value, unit) else panic("It should be known.")
  expect found
    == Quantity { value: 1500.0, span: :ground_to_volts(:velocity), notation: found.notation }
}

expect convert_gain(9.80665, "V/g")?.value == 1.0
expect convert_gain(2.5, "µV/count")?.value.is_near(4e5, 1e-6) == true
expect convert_gain(0.4, "counts/uV")?.value.is_near(4e5, 1e-6) == true
expect convert_gain(40.0, "dB")?.value == 100.0
expect convert_gain(2.0, each("x 750", "V/Pa", "furlongs")) is none

test "a gain in any unit is written back as it was read" (tenths: u8) {
  unit =
    each("", "x", "dB", "(NM/S)", "mV/g", "counts/gal", "V/(µm/s)", "µV/count", "count/mV", "mV/uV")
  number = F64(tenths) / 10.0 + 0.1
  found = convert_gain(number, unit) else panic("It should be known.")
  expect found.notation.write(found.value).is_near(number, 1e-9)
}
