import ../testing/descriptions { broadband, roots }
import ./complex { Complex, origin }

fn judge_alone(file: Description, measurement: Measurement?) -> Judgment {
  judge(file, Contents { channels: [file] }, measurement)
}

expect judge_alone(broadband(), none) == :sound

expect judge_alone(Description { ..broadband(), factor: none, sensitivity: none }, none)
  == :too_little

expect judge_alone(Description { ..broadband(), sensitivity: 9.6e9 }, none) == :misscaled(2.0)
expect judge_alone(Description { ..broadband(), zeros: roots([origin]) }, none) is :tilted(_)
expect judge_alone(broadband(), checks.measure(broadband(), 4.0, 1.0)) == :unlike_recordings(4.0)

test "a lost minus sign changes no amplitude, and still takes the headline" {
  var file = broadband()
  file.poles[4].at = Complex(1000.0, 0.0)
  expect run_checks(file, none).all(check => check.agrees())
  expect judge_alone(file, none) == :flagged
}

test "recordings that are near enough don't set the figure for a total that isn't" {
  file = Description { ..broadband(), sensitivity: 5.1e9 }
  expect judge_alone(file, checks.measure(file, 1.15, 1.0)) == :misscaled(1.0625)
}

test "an unusual curve whose numbers agree is neither cleared nor blamed" {
  file = Description { poles: roots([Complex(-1.0, 0.0)]), factor: 1.0, frequency: 1e-6 }
  expect judge_alone(file, none) == :unknown_motion
}
