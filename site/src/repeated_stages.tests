// A gain that's in the stages twice looks just like one that's missing from the total.
import ./rules/description { Description, Gain }
import ./rules/explanations { diagnose }
import ./sac_writer
import ./testing/descriptions { broadband, broadband_as_sac }
import ./testing/outcomes { channel }
import ./testing/samples { repeated_digitizer }
import ./wording/slips

test "removing a repeated stage is the best guess, and the opposite is listed after it" {
  found = diagnose(channel(repeated_digitizer), none).suggested
  expect found.map(it => slips.summarize(it).title) == [
    "The stage 4 gain repeats an earlier stage.",
    "The digitizer gain is missing from the sensitivity.",
  ]

  expect slips.summarize(found[0]).leftover == "0.075%"
  expect sac_writer.write(found[0].corrected, :displacement, [])
    .ends_with("CONSTANT 2.281824e+09\n")
}

test "whichever stages are repeated, the best guess leaves a right total alone" {
  sac = broadband_as_sac()
  sound = each(broadband(), sac, Description { ..sac, sensitivity: none })

  // Rounding in the totals can favor either slip, and a lost zero makes each one of a pair.
  rounding = each(1.0, 0.9985, 1.0015, 1.012)
  (repeats, lost_zeros) = each(([0], 0), ([1], 0), ([2], 0), ([2], 1), ([0], 1), ([1, 2], 0))
  file = Description {
    ..sound,
    gains: sound.gains + repeats.map(i => Gain { ..sound.gains[i], label: "repeat" }),
    zeros: sound.zeros[lost_zeros..],
    sensitivity: sound.sensitivity.map(value => value * rounding),
    constant: sound.constant.map(value => value * rounding),
  }

  found = diagnose(file, none).suggested
  best = found[0].corrected
  expect found[0].fits() and best.gains == sound.gains
  expect (best.sensitivity, best.constant) == (file.sensitivity, file.constant)
  expect found.any(it => it.fits() and it.causes.any(cause => cause is :gain_left_out(_, _)))
}

test "a sensor's gain is seen to be repeated when its number isn't per meter" {
  text = repeated_digitizer
    .replace("M/S", "NM/S")
    .replace(" 170", " 1.7E-07")
    .replace("Gain: 419430", "Gain: 1.7E-07")
    .replace("2.28E+09", "2.28")

  best = diagnose(channel(text), none).suggested[0]
  expect slips.instructions(channel(text), best)
    == "Remove the second stage whose gain is 1.7×10⁻⁷."
}
