// A gain that's in the stages twice looks just like one that's missing from the total.
import ./examples { Example }
import ./outcomes { channel }
import ./rules/explanations { diagnose }
import ./sac_writer
import ./wording/slips

// The total is right, and the digitizer's gain is there again as stage 4.
pub const repeated_digitizer = Example.gain_twice.contents()
  .replace("7.29E+10", "2.28E+09")
  .replace(
    "# The whole chain",
    """
      B058F03 Stage sequence number: 4
      B058F04 Gain: 419430
      B058F05 Frequency of gain: 5 HZ
      # The whole chain
      """,
  )

test "removing a repeated stage is the best guess, and the opposite is listed after it" {
  found = diagnose(channel(repeated_digitizer), none).suggested
  expect found.map(it => slips.summarize(it).title) == [
    "The stage 4 gain repeats an earlier stage.",
    "The digitizer gain is missing from the sensitivity.",
  ]

  expect slips.summarize(found[0]).leftover == "0.075%"
  expect sac_writer.write(found[0].corrected, :displacement, [])
    .ends_with("CONSTANT 2.281824e+09\n")
}
