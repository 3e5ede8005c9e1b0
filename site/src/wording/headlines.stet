// Puts a judgment into words.
import ../figures { mismatch }
import ../rules/judgment { Judgment }

pub type Tone = good | bad | unsure

pub table tone(judgment: Judgment) -> Tone {
  :sound                              => :good
  :too_little or :unknown_motion      => :unsure
  :partly_read(_) or :fault_elsewhere => :unsure
  :doubted(_)                         => :unsure
  else                                => :bad
}

pub fn headline(judgment: Judgment) -> Text {
  claim (result == "This response agrees with itself.") == (judgment == :sound)

  match judgment {
    :flagged => "These poles and zeros can't be a real sensor's."
    :tilted(worst) => "This response is tilted, and off by {mismatch(worst)}."
    :misscaled(worst) => "This response is off by {mismatch(worst)}."
    :unlike_recordings(worst) => "This response and your recordings differ by {mismatch(worst)}."
    :wrong_sign(total) => "The sign of {total.phrase} doesn't match the rest."
    :mixed_labels => "The gains are labeled for different kinds of motion."
    :flagged_elsewhere => "Poles or zeros are flagged elsewhere in this file."
    :partly_read(line) => "Line {line} wasn't understood, and could hold a pole."
    :too_little => "There's too little in this file to check its scaling."
    :unknown_motion => "The numbers agree, but the kind of motion couldn't be checked."
    :doubted(:unusual_period(_)) => "The numbers agree, but the poles may be in the wrong unit."
    :doubted(:guessed_frequency(_)) => "The numbers agree, but only at a guessed frequency."
    :fault_elsewhere => "Another channel or epoch in this file needs a look."
    :sound => "This response agrees with itself."
  }
}

claim every judgment: Judgment { (tone(judgment) == :good) == (judgment == :sound) }
