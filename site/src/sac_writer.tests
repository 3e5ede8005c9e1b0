import ./reading/plain
import ./rules/checks
import ./rules/description { RootUnit }
import ./testing/descriptions { broadband, broadband_as_sac, broadband_in_hertz, roots }

test "what's written reads back as the same sound instrument" (motion: Motion) {
  file = each(broadband(), broadband_in_hertz(), broadband_as_sac())
  [again] = plain.read(write(file, motion, ["A remark about a gain."])).channels
    else panic("There should be one channel.")
  expect again.motion == motion and again.flags() == [] and again.notes == []
  expect checks.run_checks(again, none).map(check => check.agrees()) == [true, true, true]
  (before, after) = (file.transfer(), again.transfer().converted(file.motion))
  for hertz in [0.001, 1.0, 300.0] {
    expect after.level(hertz).is_near(before.level(hertz), 1e-5)
    expect after.phase(hertz).is_near(before.phase(hertz), 1e-3)
  }
}

type Small = Int where -2 <= it <= 2

// From 10⁻²⁰⁰ to 10²⁰⁰, with digits that have to be rounded.
fn points_of(drawn: [(Small, Small, Small)]) -> List<Complex> {
  drawn.map(((re, im, size)) => Complex(F64(re), F64(im)).scaled(10.0.powi(100 * size) / 3.0))
}

fn are_alike(read_back: [Complex], wanted: [Complex]) -> Bool {
  read_back.size == wanted.size
    and List
      .filled_by(
        wanted.size,
        i => read_back[i].minus(wanted[i]).length() <= 1e-6 * wanted[i].length(),
      )
      .all(is_near => is_near)
}

test "any velocity response reads back with one more zero at the origin, and no other change" (
  zeros: List<(Small, Small, Small)>,
  poles: List<(Small, Small, Small)>,
  unit: RootUnit,
) {
  file = Description {
    zeros: roots(points_of(zeros)),
    poles: roots(points_of(poles)),
    unit,
    factor: 1.0,
    frequency: 1.0,
  }

  text = write(file, :displacement, [])
  expect text.lines().has("ZEROS {zeros.size + 1}")
  if zeros.size + 1 > 100 or poles.size > 100 {
    expect plain.read(text) fails problem and problem.message == "Expected a count from 0 to 100."
    return
  }

  [again] = plain.read(text).channels else panic("There should be one channel.")
  scale = if unit == :hertz { 6.283185307 } else { 1.0 }
  wanted = ([Complex(0.0, 0.0)] + points_of(zeros)).sorted_by(zero => zero.length() > 0.0)
  expect again.motion == :displacement and again.unit == :radians_per_second
  expect are_alike(again.zeros.map(zero => zero.at), wanted.map(zero => zero.scaled(scale)))
  expect are_alike(
    again.poles.map(pole => pole.at),
    points_of(poles).sorted_by(pole => pole.length() > 0.0).map(pole => pole.scaled(scale)),
  )
}

test "a line break in a name or a unit can't add a line to the file" {
  words = "V{each("\n", "\r")}ZEROS 9"
  text = write(Description { ..broadband(), name: words, output: words }, :displacement, [words])
  expect text.replace("\r", "\n").lines().filter(line => line.starts_with("ZEROS")) == ["ZEROS 3"]
}
