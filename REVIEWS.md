# Reviews

Each review describes the commit that it names. **Still open** are bugs 4, 5, 6, 9 and 11, the part of
bug 8 about a gain applied twice, and the gaps, apart from the 28 Hz geophone whose zeros the page adds
and the order of a repeated stage's explanations. Bug 4's third case is now refused.

## 2027-01-08, of commit 34dd930

**Tried,** on the page in Chromium: labels that resemble a gain's, a line or a sheet given twice, one
file pasted below another, files cut short, odd units and numbers, decimal commas in English and
Indonesian browsers, Undo and reload, 150 random steps, a 2 MB StationXML file, and the README's
gaps that are listed below. A grid of 135 geophones and 20 mislabeled sensors went through the reader
and the judgment alone. I saw no panic, no slow case, no lost flag, and no explanation without its
mismatch. All six bugs are in reading the text, where no claim reaches.

The cases use these sheets. A alone gives 6×10⁸ counts per m/s, and CONSTANT 3.429046e+17.

    # Sheet A
    Zeros (Hz): 0, 0
    Poles (Hz): -0.02356 ± 0.02356j, -80, -160, -180
    A0: 2304000 at 1 Hz
    Sensor gain: 1500 V/(m/s)
    Digitizer gain: 400000 counts/V

G is site/src/examples/geophone.txt, and the other files that are named are beside it. "The
all-clear" is "This response agrees with itself."

### Bugs, worst first

**1. An ordinary line on a sheet is multiplied into the gain, and the sheet gets the all-clear.**
Add one line to A. Each gets the all-clear with no note, and the download has the wrong figure.

| The added line | Counts per m/s | CONSTANT |
|-|-|-|
| `System sensitivity: 6e8 counts/(m/s)` | 3.6×10¹⁷ | 2.057428e+26 |
| `Generator constant: 1500 V/(m/s)` | 9×10¹¹ | 5.143569e+20 |
| `Sensor gain: 1500 V/(m/s)`, a second time | 9×10¹¹ | 5.143569e+20 |
| `Cross-axis sensitivity: -40 dB` | 6×10⁶ | 3.429046e+15 |
| `Calibrated against: 4021` | 2.41×10¹² | 1.378819e+21 |

The right answer is 6×10⁸, or else a warning about the line. Two gains that are both per m/s can't be
stages of one chain, and a gain applied twice is what the spec asks the page to find. The last two
lines aren't gains of the channel at all, and README.md says that an unknown line with a digit holds
back the all-clear. With `Total sensitivity: 6e8 counts/(m/s)` as well, the cross-axis sheet is called
off by ×100, and the best guess is that the cross-axis sensitivity is missing from its right total.

**2. A frequency in a label's parentheses is dropped without a note, which clears a wrong file.**

    Zeros (Hz): 0, 0
    Poles (Hz): -0.707 ± 0.707j
    Normalization factor (at 5 Hz): 1.414
    Sensor gain: 170 V/(m/s)
    Digitizer gain: 400000 counts/V

A0 should be 1.00 at 5 Hz, so this is off by 41%, as the page says if the parentheses are taken away.
With them, it checks A0 at 1 Hz and gives the all-clear. `A0 (at 5 Hz):` does the same. So does a gain.
G's first two lines, with `A0: 1`, `Sensor gain (at 1 Hz): 141.7 V/(m/s)` and its digitizer, should
read 5.67×10⁷ at 1 Hz, as they do with no parentheses. They read 4.72×10⁷, with the all-clear.

**3. A RESP or StationXML file whose digitizer has no gain gets the all-clear, in counts.**
Paste the first 31 or 32 lines of gain_twice.resp, as when a copy is cut short. Stage 3 turns volts
into counts, and its gain of 419430 has been lost. The page should refuse the file or say that the
gain is lacking, as it does for a sheet. It gives the all-clear, with no note, "giving 5440 counts per
m/s", where the whole chain gives 2.28×10⁹. The download says COUNTS and CONSTANT 5.444352e+03, with no
warning. accelerometer.xml does the same, at 1.02 counts per m/s², with its input mended to `m/s**2`
and with neither `<InstrumentSensitivity>` nor stage 2's `<StageGain>`.

**4. The top of a second response is given to the one above it.** Each should be read as it is alone,
or the text refused. None of these gets a note.
- Paste missing_zero.sacpz, and below it the page's own download of "Nothing wrong". Station POS2 is
  now listed, and downloaded, as "A 30 s sensor, from its datasheet", though it's a faulty 118 s one.
  The 30 s sensor is "Unnamed". hertz.sacpz followed by sound.txt goes wrong in the same way.
- Paste that download below the five lines `ZEROS 3`, `POLES 2`, `-4.443 4.443`, `-4.443 -4.443` and
  `CONSTANT 6.8e7`. Alone, those have too little to check. Now they have the other sensor's name, A0
  and sensitivity, and are "off by ×6.72×10⁹".
- Put A's two gains above its zeros, and paste that twice. The first channel gives 3.6×10¹⁷ counts per
  m/s, the second has no gain, and both get the all-clear.

**5. A response in counts is said to be in volts.** Add `Output: velocity` to A. It gets the all-clear,
"giving 6×10⁸ V per m/s", and its download says `OUTPUT UNIT : V`. Its gains' units end in counts. As
a reference, it's compared only in shape, so a file with half the gain gets "The shapes agree", and
advice to give the reference a digitizer's gain that it already has. StationXML gets the same wrong
unit if `<InstrumentSensitivity>` says that its output is `count`, and the digitizer's stage has just a
`<StageGain>`. The mended accelerometer.xml then gives "428000 V per m/s²", with the all-clear.

**6. Volt-seconds per meter are read as volts per meter.** In A, write the sensor's gain as
`1500 Volt·s/m`. That's V/(m/s), so it should be read so or refused. The sound sheet is taken for
displacement, and called "tilted, and off by ×6.28". G's first four lines with `170 Volt sec/m` get no
zeros, are "off by ×248", and the best guess says that the input is really acceleration.

### Gaps that could hurt, for the owner to decide

README.md names the first five, at least in part.

- **Hertz taken for radians is cleared for most broadband periods,** if A0 is in the poles' own unit.
  README.md names only 120 s. With A's high poles, rad/s labeled as Hz gets the all-clear at 360, 240,
  120, 60 and 30 s. Hz labeled as rad/s gets it at 60, 40, 20, 10 and 5 s. A 60 s sensor is then cleared
  as one "with a period of 377 s".
- **A sound geophone of 28 Hz or more is called tilted,** at each damping from 0.18 to 1, and so is one
  of 20 Hz at 0.7. G at 28 Hz is "an accelerometer", and can't be a reference. Its best guess, leaving
  "under 0.01%", is to remove one of the two zeros that the page itself added.
- **With no A0, CONSTANT or frequency, the curve's height rests on a guess, and no doubt is raised.**
  `Zeros (Hz): 0, 0` and `Poles (Hz): -0.5 ± 0.866j`, with G's gains, get the all-clear. They're
  normalized at 2 Hz, on the peak, so the download is 10% low. As a reference, they make G with a
  damping of 0.5, the very same sensor, "differ by 11%" and perhaps "another sensor's file". No note
  says that the reference's frequency was guessed.
- **`Damping: 60` is read as 60, and an overdamped sensor's listed poles are counted twice.** G with
  that damping reads 64 times too low at 1 Hz. For both, the headline is "The numbers agree, but the
  kind of motion couldn't be checked", and the download has no warning.
- **A narrow notch in the reference is missed.** A with zeros at −0.001 ± 3.35j and poles at
  −0.01 ± 3.35j added is ten times lower at 3.35 Hz, and A agrees with it to 0.14%.
- **`Bit weight: 2.5e-6`, with no unit, is multiplied,** though a bit weight is volts per count. In
  place of A's digitizer it gives 0.00375 counts per m/s, with the all-clear.
- **A file with no gain at all can get the all-clear,** as A's first three lines do. So does A with a
  sensor gain of 0, whose download has CONSTANT 0.
- **A download says nothing of mixed labels, or of an unstable digital stage,** though either turns
  the page's headline bad. Its only remark is "Nothing has been corrected."

## 2027-01-08, second review, of commit c03253a

**Tried,** on the page in Chromium, where the first review didn't look: the explanations, following
their instructions by hand, gains that aren't per meter, downloads pasted back, the recordings' form,
two tabs, the channel pickers, Windows line ends, extreme numbers, and 2 MB texts of six kinds. I also
planted twelve slips in eight sensors' SAC and RESP files, half of the sensors with a reference too,
and compared each corrected download with a curve worked out apart from the page. I saw no panic, no
lost flag, and nothing slower than 9 s. The first review's six bugs weren't tried again.

The cases use sheet A, above, and this accelerometer, which gets the all-clear.

    # Sheet K
    Poles (Hz): -30 ± 40j
    A0: 2500 at 1 Hz
    Sensor gain: 2.5 V/g
    Digitizer gain: 400000 counts/V
    Total sensitivity: 1e6 counts/g

### Bugs, worst first

**7. If a file isn't in meters, an explanation says to put the wrong number in it.** The figure is per
meter, with no unit shown, so following it breaks the file, though the card promises 0.16% or less. It
should be in the file's own unit, or name its unit.

| The file | It says | Right | Once that's typed in |
|-|-|-|-|
| gain_twice.resp with `NM/S`, a sensor gain of `1.7E-07` and a sensitivity of `72.9` | "Make the sensitivity 2.27813×10⁹" | 2.27813 | off by ×9.98×10⁸ |
| hertz.sacpz with `INPUT UNIT : NM` and `CONSTANT 1.382556e+06` | "Make A0 5.71572×10⁸, and CONSTANT 3.42943×10¹⁷" | CONSTANT 3.42943×10⁸ | off by ×1×10⁹ |
| K with a total of `4e11 counts/g` | "Make the sensitivity 101972" | 10⁶ | off by ×9.81 |

"What was checked" misquotes in the same way, as in "The file says 1.383×10¹⁵" for that CONSTANT.

**8. A sensor's gain in V/g or V/(cm/s) is corrected by the wrong amount.**
- Write A's sensor gain as `1500 V/g`. The best guess is "The input is really velocity. Keep the
  numbers", leaving 0.011%. Keeping the numbers gives A, with CONSTANT 3.429046e+17. With **Try it** on,
  the download has 3.496654e+16, which is 9.8 times too low, and says that it's corrected.
- Give K a total of `2.5e6 counts/g`, which is its sensor's gain applied twice. The spec asks for that
  to be found, and it is if both units are per `(m/s2)`. Here that slip is rejected as leaving ×9.81,
  and the best guess is the opposite, that the gain is *missing*: "Multiply the sensitivity by
  0.254929". With K as its reference, it "may be another sensor's file".
- A with `15 V/(cm/s)` and `Total sensitivity: 9e7 counts/(cm/s)` has the same slip, and no suggestion.

**9. A line that's labeled `Sensitivity:` is taken for the total, whatever its unit says.** Each should
be read as the stage that its unit shows, or be refused.
- In A, write the digitizer's line as `Sensitivity: 400000 counts/V`. The sound sheet is "off by ×267",
  "giving 400000 V per m/s", and its download has CONSTANT 2.286031e+14. Without the sensor's line too,
  it gets the all-clear, "giving 400000 counts per m/s", and no note that the sensor's gain is lacking.
- In A, write the sensor's line as `Sensitivity: 1500 V per m/s`. It gets the all-clear at 1500 V per
  m/s, with the digitizer left out and a note that "The sensor's gain isn't given". The same line with
  `V/(m/s)`, or with the label `Sensor gain:`, gives the right 6×10⁸ counts per m/s.

**10. A sensor gain's frequency is dropped without a note if the gain has no unit.** Unlike bug 2, this
has no parentheses.

    Natural frequency: 1 Hz
    Damping: 0.6
    Sensor gain: 141.7 at 1 Hz
    Digitizer gain: 400000 counts/V
    A0: 1
    Input: m/s

It should read 5.67×10⁷ at 1 Hz, as it does with `141.7 V/(m/s) at 1 Hz`. It reads 4.72×10⁷, with the
all-clear.

**11. A RESP channel's output changes from counts to volts when it follows another channel.** Take the
first 34 lines of gain_twice.resp, so that it has no stage 0, and add the usual
`B052F23 End date: No Ending Time` below its start date. Paste that twice. The two channels should be
alike. The first gives 2.28×10⁹ counts per m/s, and the second "2.28×10⁹ V per m/s", with the all-clear
and `OUTPUT UNIT : V` in its download. As references for a file with half the gain, the first says
"differ by ×2", and the second "The shapes agree".

### Gaps that could hurt, for the owner to decide

README.md names the first four, at least in part.

- **For a gain that's in the stages twice, the best guess is that it's missing from the total.** Give
  gain_twice.resp its right sensitivity, `2.28E+09`, and repeat the digitizer's gain as stage 4. The best
  guess would make it 9.56×10¹⁴ counts per m/s, and the right slip is second, as it was for all eight
  sensors. If the sensor's gain is 5440 instead, with the preamplifier's 32 folded in, the only
  suggestion makes the right total 32 times too large, and leaves "0.075%".
- **A download of a failing file can get the all-clear when it's pasted back,** as gain_twice.resp's
  does, still 32 times too high. Only its comment says so, and the page doesn't read that. A gainless
  file's download is read as 1 count per m/s, so as a reference it makes A "differ by ×6×10⁸".
- **A filter that's given by coefficients gets no note.** The mended accelerometer.xml gets the all-clear
  with a `DIGITAL` stage whose denominators are 1 and −2, which is unstable, and with an
  `ANALOG (HERTZ)` low-pass stage, which the curve leaves out.
- **An accelerometer that's all in Hz, and labeled rad/s, gets the all-clear.** With its true response
  as the reference, the phases differ by 29°, but nothing suggests the unit.
- **RESP gains in blockette 48 are skipped with no note.** With its digitizer under `B060`, `B044` and
  `B048F05`, and its right sensitivity, gain_twice.resp is "off by ×419000".
- **`Preamp gain: 32`, with no unit, is taken to give counts.** In place of A's digitizer it gets the
  all-clear at "48000 counts per m/s". With `32 x` it's rightly volts.
- **A `#` inside a label hides the line's digits.** A with `Preamp #1 gain: 32 x` gets the all-clear at
  6×10⁸, and only a note that the line wasn't used.
- **An explanation comes back on with a new ratio.** Add `Preamp gain: 32 x` and `Amplifier gain: 32 x`
  to A, enter 32 times too small, and switch on the best guess. Empty the ratio, and the switch is gone
  and the download is uncorrected. Enter 100, and it's on again, leaving ×3.12.
- **Clear, pressed on an example, erases the saved text with no Undo.** Type A and press "Gain twice".
  A reload still brings A back, but not after Clear.
- **Of two files that are dropped together, the second is ignored without a word,** even if it has an
  unstable pole.
