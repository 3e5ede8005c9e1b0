pub table Example | title: Str {
  hertz           | "Hertz or radians"
  missing_zero    | "Missing zero"
  gain_twice      | "Gain twice"
  wrong_motion    | "Wrong motion"
  mistyped        | "Mistyped poles"
  sound           | "Nothing wrong"
}

const hertz: Str = embed "examples/hertz.sacpz"
const missing_zero: Str = embed "examples/missing_zero.sacpz"
const gain_twice: Str = embed "examples/gain_twice.resp"
const accelerometer: Str = embed "examples/accelerometer.xml"
const mistyped: Str = embed "examples/mistyped.txt"
const sound: Str = embed "examples/sound.txt"

pub fn Example.contents(self) -> Str {
  match self {
    :hertz => hertz
    :missing_zero => missing_zero
    :gain_twice => gain_twice
    :wrong_motion => accelerometer
    :mistyped => mistyped
    :sound => sound
  }
}

pub fn is_example(text: Str) -> Bool { Example.all.any(example => example.contents() == text) }
