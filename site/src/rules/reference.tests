// When a reference is used, and the reason given if it isn't.
import ../testing/outcomes { headline, reference_from }
import ../testing/samples {
  digitizer_twice, misread, old_sensor, station_sac, station_sheet, unstable_sheet,
}

test "a blank box changes nothing" {
  expect reference_from(each("", " \n\t\r\n"), low: each(0.01, 20.0)) == :blank
  expect headline(each(station_sac, digitizer_twice, misread, old_sensor), reference: "")
    == "This response agrees with itself."
}

test "each thing that's wrong with a reference is named" {
  expect reference_from("Poles: -0,5") is :unusable(:refused(problem)) and problem.line == 1
  expect reference_from(each("Selamat pagi", "# Later")) == :unusable(:no_response)
  expect reference_from(unstable_sheet) == :unusable(:flagged)
  expect reference_from(station_sheet.replace("2304000", "230400")) is :unusable(:misscaled(by))
    and by.is_near(10.0, 0.01)
  expect reference_from("{station_sheet}\nTotal sensitivity: -6e8")
    == :unusable(:faulty(:wrong_sign(:sensitivity)))
  expect reference_from(
    "{station_sheet.replace("V/(m/s)", "V/m")}\nTotal sensitivity: 6e8 counts/(m/s)"
  ) == :unusable(:faulty(:mixed_labels))
  expect reference_from("{station_sheet}\nKutub: 600") == :unusable(:faulty(:partly_read(6)))
}

test "a band is two rising numbers above zero" {
  bands: List<(F64?, F64?)> = [
    (10.0, 1.0), (1.0, 1.0), (0.0, 1.0), (-2.0, -1.0), (none, 1.0), (1.0, none),
  ]
  for (low, high) in bands {
    expect reference_from(station_sheet, low: low, high: high) == :unusable(:bad_band)
  }
}
