# Seismometer Response Reader

A web page for when a station's amplitudes look wrong. Paste its response, and the page plots the
sensitivity curve, shows which bend each pole and zero causes, recomputes the normalization factor
(A0), and tests whether a mismatch looks like hertz taken for radians, a missing zero, the wrong
kind of motion or a gain applied twice. It has no server, and keeps the text in your browser.

It's written in Stet, whose pages are experimental. It has been tried only in Chromium.

    stet run --watch    # serves the page, and needs Node 22.15 or later
    stet test
    stet prove
    stet release        # writes the site to site/dist

## Using it

1. Paste, drop or open a SAC poles-and-zeros file, a SEED RESP file or StationXML. Or type out a
   calibration sheet as `label: value` lines, with its poles or its natural frequency and damping.
   **Clear** shows how, and there are six cases to try.
2. Read the verdict. Press a numbered pin to see the curve without that bend.
3. Under **Diagnosis**, switch on an explanation's **Try it**. The chart draws the corrected curve,
   and **Your recordings** shows what the slip does to amplitudes and magnitudes. If you've compared
   the station with a trusted one, enter the ratio there, and it becomes one more check, until an
   edit changes the response.
4. To compare the file with a response that you trust, such as the calibration sheet, put that in the
   **Reference** box, and set the band. It becomes one more check, and one more curve on the chart.
5. Under **Convert**, download the response as a SAC file. It's corrected only if an explanation is on.

## The rules that it keeps

**The proofs are about the numbers as they were read. Reading them is only tested:** telling formats
apart, knowing labels, tags, comments, numbers and units, which lines are gains, and where each channel
begins and ends. So a misread file can get the all-clear, and REVIEWS.md has cases where it does. Check
the verdict's "As written" figures against your sheet. What the page draws is only tested too.

**Unstable poles, and complex poles with no conjugate, are always flagged.**
- Proved: a pole that was read is flagged as unstable exactly when its real part is positive (in a
  digital filter, when it's outside the unit circle), and as unpaired exactly when it's complex and
  has fewer conjugates than copies. That goes for stages that aren't plotted too.
- Proved: unless the text is refused, each pole reaches those checks, changed at most between hertz
  and radians. That's each one in a list of poles in a SAC file or a sheet, on a `B053F15-18` line
  of RESP, or in a `<Pole>`. None is taken for digital unless the file says so of some stage.
- Proved: the one exception is a sheet's pole that gives way to a natural frequency and damping. One
  that's unstable, or has no conjugate among those listed, never does, and still gets its flag.
- Only tested: that it's the right stage that's digital, that no pole is invented, and that a good
  file isn't refused.

**Setting a channel aside, such as a barometer, hides none of its flags, and changes no other
channel's numbers.**
- Proved: an analog stage that isn't plotted gets the same flags as if it were. Its poles, and in a
  SAC file its unread lines, are kept as any channel's are.
- Only tested: which channels are set aside, that their zeros are kept, and that their neighbors are
  read as they would be alone.

**A natural frequency and a damping give two poles with just those figures, whichever unit the listed
poles are in. A text without those lines is read as it was before they were accepted.**
- Proved: such a channel gets two new poles, both real or else exact conjugates. A listed pole gives
  way to them exactly when it's complex, has its conjugate, isn't unstable, and is from half to twice
  the frequency in size.
- Proved: as it's read, only a velocity sheet that lists no poles is given two zeros or a normalization
  frequency, and neither replaces what the sheet says. With those zeros, its kind of motion is checked
  only if its curve was found to need just those.
- Proved: no explanation changes the frequency or the damping, and its corrected file's poles are
  still worked out from them in that way.
- Proved: no pole gives way or is added by these lines unless the text has both numbers. In a plotted
  channel that doesn't use such a line, it counts as unread.
- Only tested: that the two poles have the typed figures, in both units; refusals; the notes; keeping
  track of added zeros, in reading and in explanations; leaving SAC files alone; and that nothing else
  about other texts has changed.

**A flagged, failing or doubted file never gets the all-clear.**
- Proved: with no reference, the all-clear, "This response agrees with itself", is given exactly when
  all of these are true.
  - Nothing in the whole text is flagged, and no channel fails a check.
  - No channel was found to have a wrong sign, labels for two kinds of motion, a doubtful period, a
    stage that has lost its gain, or an unread line that could hold a pole.
  - The channel that's showing has had its kind of motion checked, and at least one of A0, the total
    sensitivity and CONSTANT. If it has a CONSTANT, that was checked.
  - Its A0 or CONSTANT wasn't found to be right only at a guessed frequency.
- **So the all-clear doesn't always vouch for the curve's height.** A right A0 is enough, even if the
  gains were never checked or there are none. "What was checked" shows which. And a file with no A0,
  CONSTANT or frequency can be cleared with its height set at a guessed frequency.
- Proved: if a channel that names no frequency is cleared, its A0, or else any CONSTANT that it has,
  passes its check at 1 Hz.
- Proved: if the channel that's showing fails a check, the headline is about its flags, or else goes
  by its worst failure.
- Proved: with no reference, a doubt takes the headline exactly when nothing else holds back the
  all-clear, apart from another channel that needs a look. A doubtful period comes first.
- Proved: A0 is checked if it was read, and so are the sensitivity and CONSTANT if their parts were.
  A check passes exactly when its mismatch is within 2% (20% for recordings, 5% for a reference),
  and a mismatch is never less than the ratio of the two numbers' sizes.
- Only tested: the number that each check expects; finding wrong signs, mixed labels, a sheet's
  missing stage, a lost gain, doubtful periods, and lines that could hold a pole; the figures in a
  doubt; the wording of the other headlines; and that the page judges the channel that it shows.

**With anything in the reference box, a file gets the all-clear only if it was compared in height, and
is within 5% and 10° at every frequency tested. With that box blank, no answer changes.**
- Proved: the headline is "This response agrees with itself and with the reference" exactly when all
  that the other all-clear needs is true, the reference is usable and has no flag anywhere, heights
  were compared, and both amplitudes and phases pass. Only a blank box allows the other all-clear.
- Proved: a file that's cleared beside a reference has a gain, as the reference does, for the same
  output. With neither rescaled, their ratio is within 5% either way up, and their phases within 10°,
  at each of 61 frequencies that include the band's ends. The 5% has 10⁻¹² added for rounding.
- Proved: a reference is used exactly when it was read, the band is two rising numbers above zero,
  and its chosen channel has no flag or failing check, and wasn't found to have a wrong sign, mixed
  labels, a lost gain or an unread line that could hold a pole.
- Proved: a difference in phase takes the headline, unless that's already in the bad tone. Comparing
  only shapes, making no comparison, or a flag in the reference changes the headline only if it would
  have been the all-clear.
- Only tested: working out the ratio and the angle at one frequency; the frequencies' spacing; knowing
  two spellings of one output; making shapes equal at 1 Hz; where the worst mismatch is said to be,
  and that it isn't overstated; which reason is given for not comparing; the lines to add; keeping the
  reference's text; and that a blank box changes no other answer.

**A frequency that's written beside A0, the sensor's gain or the total is never dropped without a
word.** It's used, or the line is refused or named in a note. One in a comment isn't read.
- Only tested: all of this.

**Converting velocity to displacement adds exactly one zero at the origin.**
- Proved: below its comments, a velocity response's SAC file for displacement is its file for
  velocity, with one more in the count of zeros and one more row at the origin. No name or remark
  can break out of the comments. Every download is exactly what that writer gives.
- Proved: no change of motion moves a pole or zero that's off the origin, and going from hertz to
  radians moves no zero onto it or off it.
- Only tested: the factor of 2π, the digits that are printed, the header's values, and that the
  button passes on the chosen response, motion and remarks.

**A download has the pasted response, converted as you chose, unless you switched an explanation on.**
- None starts switched on, even if it's the only one that fits. Editing the text or the reference,
  choosing another channel of either, or changing the band, switches it off. The verdict still names
  the best guess, which may fit by chance. The reference changes only a download's comments.
- Only tested: all of this, after each way that a response can come to be showing.

**A suggested explanation always shows how much mismatch it would leave, and typing in its totals and
making its other changes leaves that mismatch, apart from rounding.** The mended file can show less if
the mend makes a check impossible, since the promise still counts that one.
- Proved: an explanation's mismatch left is the worst of its corrected file's checks. If the correction
  makes a check impossible, that one still counts, at least as much as it did before. A file that
  passes its checks gets no suggestion.
- Proved: no explanation's mismatch left is less than its corrected file's mismatch with the
  reference, whether it's suggested or among the other slips.
- Proved: a download's remarks give the mismatch left, or the mismatch of an uncorrected file that
  fails. They say how the downloaded response compares with the reference, or why it wasn't compared.
- Proved: they also warn of flags on the plotted poles and zeros, unread lines, having no gain, and
  any lost gain, wrong sign or doubt that was found. **They don't warn** of labels for two kinds of
  motion, or of a flag in the channel's digital stages.
- Only tested: rounding and showing the figure and any guess that it rests on, the wording of the
  remarks, that the corrections do the right arithmetic, that the right slip is found and put first,
  that following its words leaves that mismatch, and that a corrected file passes its checks when it's
  pasted back.

The proofs are about calls that return, and those on downloads assume that Stet's page runtime
behaves as its model says. All else is only tested, on generated poles, answers worked out by hand,
seven common sensors' nominal responses, and damaged copies of the examples. The samples were written
from knowledge of the formats and sensors. No file from a real data center has been tried.

## What it decides, and what it can't know

- **A file can agree with itself and still be wrong,** as when it's the old sensor's. A sensitivity
  that comes without its stages' gains is taken on trust. A reference can show such a fault.
- A0's sign should keep the passband upright, and each other total's should be that of its parts.
  A polarity that's reversed in a gain and in its totals alike gets only a note.
- Numbers agree if they're within 2%, or 20% for a comparison of recordings. Conjugates have to
  match exactly. Poles on the imaginary axis, and zeros with no conjugate, are flagged too.
- The curve's height comes from CONSTANT, or else from A0 and the stated sensitivity, or else from
  A0 and the stages' gains. Some programs choose differently.
- A SAC file is for displacement unless it says otherwise. It names no normalization frequency, so
  the page takes 1 Hz or a usual one within 3 dB of the passband, at which A0 is right, if there is
  one, and says that it has guessed. Only the header's own fields are read from its `*` comments.
- **An A0 that's right only at that guess is doubted,** whether it's stated or implied by CONSTANT,
  in any file that names no frequency. The verdict gives the guess, the mismatch at 1 Hz and the
  line to add. This doesn't mark the channel, so another one can still get the all-clear. A download
  calls the frequency a guess, so it isn't read back as a fact. An A0 that's right at 1 Hz is taken
  on trust. An explanation whose corrected file rests on such a guess says so beside its mismatch
  left.
- **An unusual period is doubted** if it would be usual with the poles in the other unit, Hz or
  rad/s, and the channel is marked as needing a look. A usual one is within 10% of 360, 240, 120,
  100, 60, 40, 30, 20, 10, 5, 2, 1, 0.5, 0.222 or 0.1 s. So a 120 s sensor misread as 19 s still
  passes. The period is that of the sensor's lowest complex pair, so one with no such pair has none.
  A download is in rad/s, so if poles in Hz were doubted, only its comments remember that.
- Neither doubt is a failed check, so neither brings a suggestion or changes a number. A doubt takes
  the headline, in the unsure tone, only from the all-clear or "Another channel or epoch…", the period
  first. Otherwise it's a note. A download's comments repeat each doubt about the response in it.
- **The kind of sensor is judged by its shape,** and so is the kind of motion, going by an ordinary
  seismometer's or accelerometer's curve. An unusual instrument may get no judgment, or a wrong one:
  a sound Wood-Anderson is called tilted, and so is a 28 Hz geophone whose zeros are listed. A tilt is
  measured at 1 Hz.
- Different slips can give the same mismatch. All that fit are listed, with the most believable
  sensor first. If no one slip fits, pairs are tried, unless there are too many to mean anything.
- **The numbers can't tell a repeated stage from a gain that's missing from a total.** Both are listed.
  Where removing the stage fits, that comes before any explanation that multiplies a total by its
  gain. If the chain really has two such stages, it's the total that needs mending.
- **The numbers that an explanation says to type, and those that a check quotes or sets beside them,
  are in the unit of the file's own line,** such as counts/g, nm or dB. Units are named where the gains
  wouldn't multiply out without them. A stage to add has no line yet, so its gain is in volts, counts
  and meters, as downloads are. What a total is divided or multiplied by is a plain ratio. So a sensor's
  gain that was applied twice as a number per g or per nm isn't found.
- A change of motion keeps each line's number and length, so nm/s becomes nm/s², and g becomes m/s.
  Where the file names no unit, one has to be added.
- One slip is that a SAC file was made from the wrong label, for any two kinds of motion. Its mend
  changes the sensitivity's unit and the zeros at the origin, and keeps A0, the sensitivity's number
  and CONSTANT. The numbers can't tell it from missing or extra zeros, so those are listed beside it,
  even as a pair. It's also tried on a sheet whose input isn't the motion that its gain is for.
- Digital filter stages, and channels that don't record ground motion, aren't plotted, but their
  poles are flagged, and such a channel gets every flag that a plotted one would. The first 12 such
  flags are listed, and the rest counted. A filter that's given by its coefficients isn't checked.
- **A SAC file's barometer is set aside** in that way, with a note. That's a channel whose header's
  INPUT UNIT or SENSITIVITY is in Pa, hPa, mbar or V, in either case. A file with no other channel is
  refused, as is any other unknown unit, or one of these on a typed line. The channel runs from its
  header to its CONSTANT, and takes in any gains, single poles or unknown lines straight after that.
- Analog stages are joined into one curve. The A0 that's shown and corrected is the sensor's, so a
  slip in a later stage shows as a mismatch in that. A later stage that gives no type is taken to be
  analog, in the sensor's unit, with a note.
- A sheet can give roots one to a line, as `Pole: -80`, `Zero 2: 0` or `p3 = -80`. A line that isn't
  understood holds back the all-clear if it says "pole", or has a digit and doesn't begin with
  "serial", "model" or "date". A `#` before it clears that.
- On a sheet, `0 0` is one complex number and `0, 0` is two. `Zeros: 3` is a zero at 3, and not a
  count. A second `Poles:` line begins another channel.
- A file is refused where a pole would otherwise be lost, as when it's outside any `<Stage>`, its
  stage has two types, it's in RESP's blockette 43, or there's stray text among XML's elements.
- A comma between digits is refused, since "1,500" differs in Indonesian and English. So are roots
  in a unit such as kHz, and gains with no unit of motion when the input is in one such as nm/s.
- Each tab keeps its own text through a reload, and a new tab opens on the latest. Examples and
  comparisons of recordings aren't kept.
- A channel can have 100 each of poles, zeros and gains, counting any two poles from a natural
  frequency. A file to open can be 2 MB.

## How it reads gains

- **These typed lines are multiplied as stages:** any whose label has the word "gain", or has
  "sensitivity", "generator" or "bit weight". A label that begins with "total" or "overall" gives the
  total instead, and so does a plain `Sensitivity:` that isn't in volts.
- A text is refused if two of a channel's typed stages are both per ground motion, or both between
  volts and counts. A sensitivity in dB is never a stage, and nor is a line whose label has "gain" only
  inside a longer word, such as "against". Those lines aren't understood. A total can still be in dB,
  and SAC's `INSTGAIN` is the sensor's gain, with or without its `*`.
- **Any other line with such a label is still multiplied,** and can get the all-clear. That's so of
  `System sensitivity: 6e8` with no unit, `Cross-axis sensitivity: 0.01`, `Gain error: 0.1 dB`, an
  amplifier that's typed twice, and a digitizer beside a `System sensitivity` that's the only gain
  per ground motion. Put a `#` before a line that isn't a stage.
- If their units show that a sheet's gains lack the sensor or the digitizer, they aren't multiplied
  out, and a note says so.
- **In RESP or StationXML, a stage has lost its gain** if it changes the unit and has none, while
  another stage has one. The gains then aren't multiplied out, so the height comes from the total, if
  there is one. Even so, the channel needs a look and can't be a reference. The page and the download
  name the stage. RESP's units are read from blockettes 53 to 56, 61 and 62. A later stage that names
  no output, or that's missing altogether, isn't noticed unless the total shows it.
- **A frequency beside A0, the sensor's gain or the total counts the same anywhere on its line,** as in
  `A0 (at 5 Hz): 1`, `A0 (5 Hz): 1` or `A0: 1 @ 5 Hz`. "At DC" is 0 Hz. The line is refused if it gives
  two different ones, a range, one in another unit, or one that may be of something else, as in
  `(4.5 Hz geophone)`. RESP has fields for these frequencies, so there such a line is always refused.
- The sensor's gain is the one per ground motion, or else one with no unit whose label has "sensor" or
  "generator", or else the only one with no unit. Other stages are taken to be flat. If a line that
  could be the sensor's has a frequency that isn't used, a note says so. So does one if A0's own
  frequency overrules a `Frequency:` line.

## How it reads a natural frequency and a damping

- A typed sheet, in either box, can say `Natural frequency: 1 Hz` or `Natural period: 1 s`, with
  `Damping: 0.6` or `Damping: 60%`. A frequency f and a damping h give the poles −f(h ± √(h² − 1)) Hz,
  which are brought to the unit of any listed poles or zeros. A note gives them.
- A velocity sheet that lists no poles gets two zeros at the origin, unless it lists zeros, and is
  normalized at 100 times f, unless it names a frequency. Other sheets get neither. A sheet is for
  its `Input:`, or else its gain's motion, or else velocity. An empty `Zeros:` or `Poles:` lists none.
- Each listed complex pole whose size is from half to twice f gives way to the two, and the note names
  it. The ends have 10⁻¹² added for rounding. Other poles and all zeros stay.
- **A listed real pole never gives way.** So if a sheet lists an overdamped sensor's own two poles,
  they're there twice, until you take them out.
- **Nor does a pole that's unstable or has no conjugate,** since those are always flagged. It stays
  beside the new ones, and the note says so.
- **The typed numbers are taken on trust.** An explanation about hertz and radians changes only the
  listed poles and zeros, and which of them give way is then decided afresh. The typed period isn't
  doubted, since it would be the same with those in the other unit.
- **Where the page added the zeros, it never takes the curve for an accelerometer's,** as it would a
  28 Hz geophone's, and never calls it tilted. It says that the kind of motion couldn't be checked, and
  the sheet can be a reference. No explanation adds to those zeros or removes one. A download lists
  them, so a fast geophone's is called tilted if it's pasted back.
- An explanation that changes a sheet's motion gives or takes back those zeros and that frequency, just
  as editing the sheet would.
- A missing unit means Hz or s. A unit can be in the label, as in `Damping (%): 60`. Any other unit,
  or a frequency or period below 10⁻⁶ or above 10⁶, is refused, even if the other number is
  lacking. A damping of zero or less is read, and its poles are flagged. A line with no digit in its
  value gives no number, and isn't understood.
- A second frequency or period, or a second damping, begins another channel. In a channel with only
  one of the two, that line isn't used, and the page says what's lacking. If that leaves the channel
  with no poles or zeros, and another has a list or the other number, the text is refused. If the
  channel beside it has both numbers, and the two share no other label, the refusal says instead that
  the frequency or the damping is given twice.
- These lines aren't read in RESP, in StationXML, or in a channel with SAC's `ZEROS 3` or `POLES 5`.
  A sheet with no lists that comes just above such a channel is taken as part of it.

## How it compares a file with a reference

- **The reference is taken on trust.** It's checked only against itself, so if it has the file's
  fault, the two agree. Its doubts are notes, and a match settles none of the file's own.
- **Only 61 frequencies are tested,** evenly spaced on the logarithmic axis, with both ends of the
  band. A narrow peak between two of them, or any difference outside the band, is missed.
- The curves are compared for the same motion. The mismatch is the worst ratio of their amplitudes,
  either way up, and passes within 5%. It's "across the band" if the ratio varies by under 1%.
- It's one more check, so its failure brings explanations, and every mismatch left counts it. The
  reference's stage gains are also tried as gains applied twice or left out. If no explanation fits,
  the verdict first says that the file may be another sensor's.
- Those gains are tried in the file's totals. If the file lists its own stages, and has fewer than
  the reference, each that it lacks is tried as a missing stage too. A gain that's been multiplied
  into another stage's number isn't found.
- **Phases** are compared once the amplitudes pass. A difference of over 10° anywhere takes the
  headline, unless that's already bad, and brings no suggestion. Over 170° throughout is called
  reversed polarity.
- **Only shapes are compared** if the outputs differ, as volts and counts do, or either has no gain.
  The amplitudes are then made equal at 1 Hz, and the verdict says what line to add, whose number is
  only an example. The phases aren't made equal, so a gain that isn't given counts as positive. On the
  chart, such a reference meets the corrected curve while an explanation is on.
- **There's no comparison** if the reference is refused or has no response, if its channel is flagged
  or needs a look for anything but a doubt, or if the band isn't two rising numbers above zero.
- Shapes only, no comparison, or a flag anywhere in the reference holds back the all-clear, in the
  unsure tone, and takes the headline from nothing else.
- A reference that isn't used isn't drawn. Its flags are listed in any case, even with no file, the
  first 12 at once and the rest by a button. What was assumed in reading it is a note.
- The reference's text stays when the file changes, and is kept through a reload as the file's is.
  Its channel and the band aren't kept. A box with only spaces and line breaks is blank.

## The code

In site/src, rules/ has the mathematics and the judgment, reading/ the formats, wording/ the
sentences, and views/ the page, whose state is in session.stet, saving.stet and observation.stet.
Each claim is beside the code that it's about, and `stet prove --list-claims` lists them.

It uses Stet's look, icons, tabs, toasts, uploads, code_view and data_table. These parts were left:
zoomable would magnify the chart's labels without redrawing its axes; panes fill a fixed space,
where this page scrolls, and stacks on a phone; diff_view would mark every line, since the output is
written afresh in SAC's format; and tooltips and menus would hide what there's room to show.
StationXML has a small scanner of its own, since this copy of Stet has no guide to its XML library.
