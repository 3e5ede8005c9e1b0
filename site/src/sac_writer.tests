import ./reading/plain
import ./rules/checks
import ./rules/samples { broadband, broadband_as_sac, broadband_in_hertz }

test "what's written reads back as the same sound instrument" (motion: Motion) {
  file = each(broadband(), broadband_in_hertz(), broadband_as_sac())
  [again] = plain.read(write(file, motion, ["A remark about a gain."]))
    else panic("There should be one channel.")
  expect again.motion == motion and again.flags() == [] and again.notes == []
  expect checks.run_checks(again, none).map(check => check.agrees()) == [true, true, true]
  (before, after) = (file.transfer(), again.transfer().converted(file.motion))
  for hertz in [0.001, 1.0, 300.0] {
    expect after.level(hertz).is_near(before.level(hertz), 1e-5)
    expect after.phase(hertz).is_near(before.phase(hertz), 1e-3)
  }
}
