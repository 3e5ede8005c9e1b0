# Seismometer Response Reader

This web page is for when a seismic station's amplitudes look wrong, as they may after its sensor is
replaced. You paste the station's *response*, which says how much it puts out for ground motion at
each frequency. The page plots that curve, checks the numbers against each other, and looks for a
slip that would explain a mismatch, such as hertz taken for radians, a missing zero or a gain
applied twice.

- **Poles and zeros** are complex numbers that give the curve its shape. A pole bends it down at one
  frequency, and a zero bends it up. A zero at the origin tilts the whole curve, which is what tells
  displacement, velocity and acceleration apart.
- **A0,** the normalization factor, scales that shape so that it's 1 at one frequency.
- **Gains** give the curve its height. Each stage has one, from the sensor to the digitizer, and
  their product is the total **sensitivity**. A SAC file's **CONSTANT** is A0 times the sensitivity.

## Starting it

The page is written in Stet, and has no server. It has been tried only in Chromium.

    stet run --watch    # serves it at http://127.0.0.1:8080, and needs Node 22.15 or later
    stet release        # writes the site to site/dist

## Finding and mending a slip

Press **Clear**, and paste this calibration sheet into **Response file**.

    Zeros (Hz): 0
    Poles (Hz): -0.02356 ± 0.02356j, -80, -160, -180
    A0: 2304000 at 1 Hz
    Sensor gain: 1500 V/(m/s)
    Digitizer gain: 400000 counts/V
    Total sensitivity: 2.4e14 counts/(m/s)

1. The verdict is "This response is tilted, and off by ×400000." Its best guess is "A zero at the
   origin is missing. The digitizer gain is applied twice, through the sensitivity.", which would
   leave a mismatch of 0.011%.
2. Under **Diagnosis**, switch on **Try it** for that first explanation. The chart draws the
   corrected curve, and **Your recordings** shows what the slip does to amplitudes and magnitudes.
3. Under **Convert**, press **Download**. The SAC file ends with `CONSTANT 3.429046e+17`.

You can also paste, drop or open a SAC poles-and-zeros file, a SEED RESP file or StationXML. Press a
numbered pin to see the curve without that bend. If you have a response that you trust, put it in
the **Reference** box. If you've compared the station with another, enter the ratio under **Your
recordings**. Each becomes one more check.

A sound file gets the *all-clear*, "This response agrees with itself." It can still be wrong (see
[Limits](#limits)), so check the verdict's "As written" figures against your sheet.

## What is proved, and what is only tested

**The proofs are about the numbers as they were read.** They cover calls that return, and those on
downloads assume that Stet's page runtime behaves as its model says. These rules are proved. Where a
limit is 5%, or half or twice a frequency, about 10⁻¹² is added for rounding.

**Bad poles are always flagged.**
- A pole is flagged as unstable exactly when its real part is positive, or in a digital filter, when
  it's outside the unit circle. It's flagged as unpaired exactly when it's complex and has fewer
  exact conjugates than copies. An analog stage that isn't plotted gets the flags that it would if
  it were.
- Unless the text is refused, each pole in a list of poles, on a `B053F15-18` line or in a `<Pole>`
  reaches those checks, changed at most between hertz and radians. None is taken for digital unless
  the file says so of some stage.
- The one exception is a listed pole that gives way to the two poles of a sheet's natural frequency
  and damping, which are both real or else conjugates. It does so exactly when it's complex, has its
  conjugate, isn't unstable, and is from half to twice that frequency in size.

**A flagged, failing or doubted file never gets the all-clear.**
- A0 is checked if it was read, and so are the sensitivity and CONSTANT if their parts were. A check
  passes exactly when its mismatch is within 2%, or 20% for recordings, or 5% for a reference. A
  mismatch is never less than the ratio of the two numbers' sizes.
- With a blank reference box, the all-clear is given exactly when all of these are true.
  - Nothing in the text is flagged, and no channel fails a check or was found to have a
    [fault or a doubtful period](#checks-faults-and-doubts).
  - The channel that's showing has had its kind of motion checked, and at least one of A0, the
    sensitivity and CONSTANT. If it has a CONSTANT, that was checked.
  - That channel wasn't found to be right only at a guessed frequency. So if it names none, its A0,
    or else its CONSTANT, passes at 1 Hz.
- If the channel that's showing has flags, the headline is about them. Otherwise, if it fails
  checks, the headline gives the worst. A doubt takes the headline only from the all-clear or from
  another channel that needs a look, and a doubtful period comes first.

**Beside a reference, a file is cleared only if it's like it.**
- A reference is used exactly when it was read, the band is two rising numbers above zero, and its
  chosen channel has no flag or failing check, and wasn't found to have a fault.
- With anything in that box, the only all-clear is "This response agrees with itself and with the
  reference." Besides all that the other needs, the reference is used and has no flag anywhere, and
  the two have gains for the same output. With neither rescaled, they're within 5% and 10° at each
  of 61 frequencies, which include the band's ends.
- A difference in phase takes the headline, unless that's already bad. Comparing only shapes, making
  no comparison, or a flag in the reference takes it only from the all-clear.

**An explanation always has the mismatch that it would leave.**
- That's the worst of its corrected file's checks, including the reference's. A check that the
  correction makes impossible still counts, at least as much as before. A file that passes gets no
  suggestion.
- No explanation changes a typed natural frequency or damping, or parts the poles from them.

**Converting velocity to displacement adds exactly one zero at the origin.**
- Below their comments, the two SAC files differ by just that zero, and no name or remark can break
  out of the comments. No change of motion moves a pole or zero that's off the origin, and going
  from hertz to radians moves no zero onto it or off it.
- Every download is written in just that way. Its remarks give the mismatch that's left or
  uncorrected, and how it compares with the reference, or why it wasn't compared. They warn of flags
  on the plotted poles and zeros, unread lines, having no gain, and any lost gain, wrong sign or
  doubt that was found.

**Everything else is only tested,** apart from a few details that are marked below. That includes:
- Reading the text: its format, labels, numbers, units, gains and frequencies, and where each
  channel begins and ends.
- The arithmetic: the number that each check expects, the poles that a natural frequency gives, the
  ratio and angle between two curves, each correction, and the digits of a download.
- Finding faults and doubts, and finding the right slip and putting it first.
- All that the page draws and says, including that it judges the channel that it shows, gives each
  explanation's mismatch left, and downloads the response that you chose.

The tests use generated poles, answers worked out by hand, common sensors' nominal responses and
damaged copies of the examples. No file from a real data center has been tried.

## Limits

**These can give a false all-clear.**
- **A `Sensitivity:` line can be mistaken for the total,** and so can `Sensitivity at 1 Hz:`. That
  happens to a sensor's `1500 V per m/s`, and to a digitizer's `400000 counts/V`. Label them
  `Sensor gain:` and `Digitizer gain:` instead, and the total `Total sensitivity:`.
- A line with a gain's label is multiplied in even if it isn't a stage, as
  `System sensitivity: 6e8`, `Cross-axis sensitivity: 0.01`, `Gain error: 0.1 dB` and an amplifier
  that's typed twice are. Put a `#` before it, or label it as the total if it is. A
  `Generator constant` with no unit is multiplied by any `INSTGAIN`, and doesn't replace it.
- A gain needs its unit. `Bit weight: 2.5e-6` is multiplied rather than divided, and
  `Preamp gain: 32` is taken to give counts. A `#` always begins a comment, so
  `Preamp #1 gain: 32 x` gets only a note.
- When one response is pasted below another, its first lines can go to the one above: its name, its
  gains, or its A0.
- Counts can be called volts. That happens with `Output: velocity`, in a later RESP channel with no
  stage 0, and in StationXML whose digitizer names no units.
- The all-clear doesn't always vouch for the height. A right A0 is enough, even with no gain or a
  gain of 0, and a sensitivity that comes without its stages is taken on trust. So a failing file's
  download can be cleared when it's pasted back. With no A0, CONSTANT or frequency, the height rests
  on a guess.
- Hertz and radians can be swapped unnoticed if A0 is in the poles' own unit. That's so of
  accelerometers, and of most broadband periods, since a 120 s sensor misread as 19 s still has a
  usual one.
- A filter that's given by its coefficients is neither checked nor plotted, with no note. RESP's
  gains in blockette 48 are skipped. A later stage that's missing, or names no output and has no
  gain, shows only if there's a total.
- A file can agree with itself and be the old sensor's. A reference shows that, unless it has the
  same mistake. A narrow peak between two of the 61 frequencies, or a difference outside the band,
  is missed.

**These give a wrong warning or a wrong suggestion, or leave one out.**
- A sheet that lists poles, and gives both a natural frequency and a period, is split into two
  channels, or else refused. Give only one of the two.
- A damping has no upper limit. `Damping: 60` isn't 60%, and `1e308` downloads as CONSTANT Infinity.
- If a sheet gives a damping and also lists an overdamped sensor's own two poles, they count twice.
- An unusual instrument can be misjudged. A sound Wood-Anderson is called tilted, and so is a
  geophone of about 20 Hz or more whose zeros are listed, as they are in a download.
- `Volt·s/m` and `Volt sec/m` are read as volts per meter. Write `V/(m/s)`.
- A sensor's gain that was applied twice isn't found if it's per g, cm or nm, and nor is a gain
  that's been multiplied into another stage's. The best guess may then spoil a right total.
- A download doesn't warn of mixed labels, or of a flag in a digital stage. Only its comments
  remember a doubt about poles in Hz, or that it had no gain, and the page doesn't read those back.

**These can lose your work or surprise you.**
- **Clear,** pressed while an example is showing, erases your saved text with no Undo.
- If two files are dropped together, the second is ignored without a word.
- An explanation that was on comes back on if you empty the recordings' ratio and enter another.

## The other rules

### Reading a text

- A sheet is `label: value` lines. It can give roots one to a line, as `Pole: -80`, `Zero 2: 0` or
  `p3 = -80`. `0 0` is one complex number, `0, 0` is two, and `Zeros: 3` is a zero at 3. A second
  `Poles:` line begins another channel.
- A SAC file is for displacement unless it says otherwise. Only the header's own fields are read
  from its `*` comments.
- A text is refused if it has a comma between digits, since "1,500" differs in Indonesian and
  English. So are roots in a unit such as kHz, and gains with no unit of motion when the input is in
  one such as nm/s.
- It's also refused where a pole would be lost, as when one is outside any `<Stage>`, its stage has
  two types, it's in RESP's blockette 43, or there's stray text among XML's elements.
- Analog stages are joined into one curve. The A0 that's shown and corrected is the sensor's, so a
  slip in a later stage shows in that. A later stage with no type is analog, in the sensor's unit,
  with a note.
- Digital stages aren't plotted. A channel that doesn't record ground motion is set aside with a
  note, and changes no other's numbers. A file with no other channel is refused.
- In a SAC file, that's a channel whose header's INPUT UNIT or SENSITIVITY is in Pa, hPa, mbar or V,
  in either case. It runs from its header to its CONSTANT, and takes in any gains, single poles or
  unknown lines straight after. Any other unknown unit is refused, as is one of these on a typed
  line.
- A channel can have 100 each of poles, zeros and gains, counting the two poles of a natural
  frequency. A file to open can be 2 MB.

### Gains and their frequencies

- A typed line is a stage if its label has the word "gain", or has "sensitivity", "generator" or
  "bit weight". It's the total instead if the label begins with "total" or "overall", or is a plain
  `Sensitivity:` on a line with no `V/`, `Vs/`, `V·s`, `V*s` or "volt". `INSTGAIN` is the sensor's
  gain, with or without its `*`.
- A sensitivity in dB is never a stage, though a total can be in dB. Nor is a line whose label has
  "gain" only inside a longer word, such as "against". Those lines aren't understood.
- A text is refused if two of a channel's typed stages are both per ground motion, or both between
  volts and counts.
- Gains aren't multiplied out if a sheet's units show that they lack the sensor or the digitizer, or
  if a stage has lost its gain. A note says so.
- The curve's height comes from CONSTANT, or else from A0 and the total, or else from A0 and the
  stages.
- The sensor's gain is the one per ground motion, or else one with no unit whose label has "sensor"
  or "generator", or else the only one with no unit. Other stages are taken to be flat.
- A frequency beside A0, the sensor's gain or the total is never dropped without a word. There's a
  note if a line that could be the sensor's has one that isn't used, or if A0's own overrules a
  `Frequency:` line.
- Such a frequency counts the same anywhere on its line but a comment, as in `A0 (5 Hz): 1` or
  `A0: 1 @ 5 Hz`. "At DC" is 0 Hz. The line is refused if it gives two different ones, a range,
  another unit, or one that may be of something else, as in `(4.5 Hz geophone)`. RESP has fields for
  these frequencies, so there such a line is always refused.

### A natural frequency and a damping

- A sheet can say `Natural frequency: 1 Hz` or `Natural period: 1 s`, with `Damping: 0.6` or
  `Damping: 60%`. A frequency f and a damping h give the poles −f(h ± √(h² − 1)) Hz, in the unit of
  any listed roots. A note gives them, and names each nearby complex pole that gave way or stayed.
- A missing unit means Hz or s, and a unit can be in the label. Any other unit is refused, as is a
  frequency or period below 10⁻⁶ or above 10⁶, even if the other number is lacking. A damping of
  zero or less gives flagged poles. A line with no digit in its value isn't understood.
- A velocity sheet that lists no poles gets two zeros at the origin, unless it lists zeros, and is
  normalized at 100 times f, unless it names a frequency. No other sheet gets either (proved). A
  sheet is for its `Input:`, or else its gain's motion, or else velocity. An empty `Zeros:` or
  `Poles:` lists none.
- Those zeros are never blamed. The kind of motion is checked only if the curve was found to need
  just those (proved), so such a sheet is never called tilted or an accelerometer's.
- One number without the other isn't used, and counts as unread in a plotted channel (proved). The
  page says what's lacking.
- A second frequency or period, or a second damping, begins another channel. If that leaves a
  channel with no poles or zeros, and another has a list or the other number, the text is refused.
  The refusal says that the number is given twice if the neighboring channel has both, and the two
  share no other label.
- These lines aren't read in RESP, in StationXML, or in a channel with SAC's `ZEROS 3` or `POLES 5`.
  A sheet with no lists that comes just above such a channel is part of it.

### Checks, faults and doubts

- Poles on the imaginary axis, and zeros with no conjugate, are flagged too. All the flags of the
  channel that's showing are listed. Of those in stages that aren't plotted, 12 are listed and the
  rest counted.
- The kind of sensor and of motion are judged by an ordinary seismometer's or accelerometer's shape.
  A tilt is measured at 1 Hz.
- A **fault** marks its channel as needing a look, and there are four.
  - A sign is wrong. A0's should keep the passband upright, and each other total's should be that of
    its parts. A polarity that's reversed in a gain and its totals alike gets only a note.
  - The gains are labeled for different kinds of motion.
  - A line is unread: it isn't understood, and it says "pole", or has a digit and doesn't begin with
    "serial", "model" or "date".
  - A stage of RESP or StationXML has lost its gain: it changes the unit and has none, while another
    has one. The page names the stage. RESP's units are read from blockettes 53 to 56, 61 and 62.
- A **doubt** brings no suggestion and changes no number. It's a headline in the unsure tone, or
  else a note. There are two.
  - A period is doubtful if it's unusual, and would be usual with the poles in the other unit, Hz or
    rad/s. That marks its channel. A usual one is within 10% of 360, 240, 120, 100, 60, 40, 30, 20,
    10, 5, 2, 1, 0.5, 0.222 or 0.1 s. The period is that of the sensor's lowest complex pair, and a
    typed one isn't doubted.
  - If a file names no frequency, the page guesses 1 Hz, or a usual one within 3 dB of the passband
    at which A0 is right, and says so. An A0 that's right only at that guess is doubted, even if
    it's implied by CONSTANT. The verdict gives the mismatch at 1 Hz and the line to add, and the
    channel isn't marked. A download calls the frequency a guess, and so does an explanation that
    rests on one.
- A ratio from recordings counts until an edit changes the response.

### Explanations

- None starts switched on, so a download has the pasted response until you switch one on. Editing
  either text, choosing another channel of either, or changing the band switches it off.
- All that fit are listed, with the most believable sensor first. If no one slip fits, pairs are
  tried, unless there are too many to mean anything.
- The numbers can't tell a repeated stage from a gain that's missing from a total. Both are listed,
  and removing the stage comes first if it fits.
- One slip is that a SAC file was made from the wrong label. Its mend changes the sensitivity's unit
  and the zeros at the origin, and keeps the numbers. Missing or extra zeros are listed beside it,
  even as a pair. It's also tried on a sheet whose input isn't the motion that its gain is for.
- Following an explanation's words leaves the mismatch that it promised, apart from rounding and any
  check that it makes impossible.
- The numbers that an explanation or a check gives are in the unit of the file's own line, which is
  named if the gains wouldn't multiply out without it. A stage to add is in volts, counts and
  meters, as downloads are, and what a total is divided or multiplied by is a plain ratio.
- A change of motion keeps each line's number and length, so nm/s becomes nm/s², and g becomes m/s.
  Where the file names no unit, one has to be added. It gives or takes back the zeros and the
  frequency that the page adds, as editing the sheet would, and nothing else changes those zeros.
- A mend of hertz and radians changes only listed roots, and which of them give way is decided
  afresh.

### The reference

- The curves are compared for the same motion, at frequencies that are evenly spaced on the
  logarithmic axis. The mismatch is the worst ratio either way up, and is "across the band" if that
  varies by under 1%.
- Phases are compared once the amplitudes pass, and bring no suggestion. Over 170° throughout is
  called reversed polarity.
- Only shapes are compared if the outputs differ, as volts and counts do, or if either has no gain.
  The amplitudes are then made equal at 1 Hz, but not the phases, so a gain that isn't given counts
  as positive. The verdict gives an example of the line to add. While an explanation is on, such a
  reference meets the corrected curve on the chart.
- The reference's gains are also tried as applied twice or left out of the file's totals. If the
  file lists fewer stages, each that it lacks is tried as a missing one. If nothing fits, the
  verdict first says that the file may be another sensor's.
- The reference's doubts and assumptions are notes, and a match settles none of the file's doubts.
  It changes only the comments of a download.
- A reference that isn't used isn't drawn. Its flags are listed in any case, even with no file, 12
  at once and the rest by a button. A box with only spaces and line breaks is blank.

### What is kept

Each tab keeps its own file and reference in the browser through a reload, and a new tab opens on
the latest. The reference stays when the file changes. Examples, chosen channels, the band and
comparisons of recordings aren't kept.

## The code

A change has to pass `stet prove --thorough`, and then `stet test --thorough --scripts`. Each claim
is beside the code that it's about, and `stet prove --list-claims` lists them. All of it is in
site/src.

| Where | What's there |
|-|-|
| reading/ | This turns a text into a `Description` of each channel, starting at reader.stet. |
| rules/ | This has the mathematics, the checks, the judgment and the search for explanations. |
| wording/, views/ | These have the sentences and the page, whose state is in session.stet and the files that it imports. |
| x.tests, beside x.stet | These test that module's rules, with no page. |
| on_page/ | These tests open the page, and each file is named for the part that it checks. |
| end_to_end/ | These tests take whole texts from reading to a verdict or a download. |
| testing/ | This has the samples and helpers that tests share. |

The page uses Stet's look, icons, tabs, toasts, uploads, code_view and data_table. It leaves
zoomable, which would magnify the chart's labels without redrawing its axes, and panes, which fill a
fixed space where this page scrolls. It leaves diff_view, which would mark every line of a file
that's written afresh, and tooltips and menus, which would hide what there's room to show.
StationXML has a small scanner of its own, since this copy of Stet has no guide to its XML library.
