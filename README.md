# Seismometer Response Reader

A web page for when a station's amplitudes look wrong. Paste its response, and the page plots the
sensitivity curve, shows which bend each pole and zero causes, recomputes the normalization factor
(A0), and tests whether a mismatch looks like hertz taken for radians, a missing zero, the wrong
kind of motion or a gain applied twice. It has no server, and keeps the text in your browser.

It's written in Stet, whose pages are experimental. It has been tried only in Chromium.

    stet run --watch    # serves the page, and needs Node 22.15 or later
    stet test
    stet prove
    stet release        # writes the site to site/dist

## Using it

1. Paste, drop or open a SAC poles-and-zeros file, a SEED RESP file or StationXML. Or type out a
   calibration sheet as `label: value` lines. **Clear** shows how, and there are six cases to try.
2. Read the verdict. Press a numbered pin to see the curve without that bend.
3. Under **Diagnosis**, try an explanation. The chart draws the corrected curve, and **Your
   recordings** shows what the slip does to amplitudes and magnitudes. If you've compared the
   station with a trusted one, enter the ratio there, and it becomes one more check.
4. Under **Convert**, download the response as a SAC file, corrected or as it was.

## The rules that it keeps

| Rule | Proved | Only tested |
|-|-|-|
| Unstable poles, and complex poles with no conjugate, are always flagged. | Of the poles that were read, one is flagged as unstable exactly when its real part is positive, and as unpaired exactly when it has fewer conjugates than copies. | Reading the poles, and showing the flags. |
| Converting velocity to displacement adds exactly one zero at the origin. | The conversion adds that zero, and leaves the other zeros, the poles and the scale alone. No conversion changes a pole or zero that's off the origin. | Changing hertz to radians beforehand, the plot, and the file that's written. |
| A suggested explanation always shows how much mismatch it would leave. | Each explanation carries the worst mismatch that the checks find in its corrected file. A file that passes its checks gets no suggestion. | That the page shows the figure, that the checks and corrections do the right arithmetic, and that the right slip is found. |

The proofs are about calls that return. All else is only tested, against answers worked out by hand,
five common sensors' nominal responses, and damaged copies of the examples. The samples were written
from knowledge of the formats and sensors. No file from a real data center has been tried.

## What it decides, and what it can't know

- **A file can agree with itself and still be wrong,** as when it's the old sensor's.
- Numbers agree if they're within 2%, or 20% for a comparison of recordings. Conjugates have to
  match exactly. Poles on the imaginary axis, and zeros with no conjugate, are flagged too.
- The curve's height comes from CONSTANT, or else from A0 and the stated sensitivity, or else from
  A0 and the stages' gains. Some programs choose differently.
- A SAC file is for displacement unless it says otherwise. It names no normalization frequency, so
  the page takes a usual one at which A0 is right, if there is one, and says that it has guessed.
- The kind of motion is judged by the shape of an ordinary seismometer's or accelerometer's curve.
  An unusual instrument may get no judgment, or a wrong one. A tilt is measured at 1 Hz.
- Different slips can give the same mismatch. All that fit are listed, with the most believable
  sensor first. If no one slip fits, pairs are tried, unless there are too many to mean anything.
- Digital filter stages, and channels that don't record ground motion, are left out with a note, so
  their poles aren't flagged. Analog stages are joined, and checked at the sensor's frequency.
- A comma between digits is refused, since "1,500" differs in Indonesian and English.
- A channel can have 100 each of poles, zeros and gains. A file to open can be 2 MB.

## The code

In site/src, rules/ has the mathematics and the claims, reading/ the formats, wording/ the
sentences, and views/ the page, whose state is in session.stet and observation.stet.

It uses Stet's look, icons, tabs, toasts, uploads, code_view and data_table. These parts were left:
zoomable would magnify the chart's labels without redrawing its axes; panes fill a fixed space,
where this page scrolls, and stacks on a phone; diff_view would mark every line, since the output is
written afresh in SAC's format; and tooltips and menus would hide what there's room to show.
StationXML has a small scanner of its own, since this copy of Stet has no guide to its XML library.
