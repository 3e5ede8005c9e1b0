// Puts a judgment into words.
import ../figures { mismatch }
import ../rules/faults { Fault }
import ../rules/judgment { Judgment }

pub type Tone = good | bad | unsure

pub table tone(judgment: Judgment) -> Tone {
  :sound or :sound_and_like_reference => :good
  :too_little or :unknown_motion      => :unsure
  :doubted(_) or :fault_elsewhere     => :unsure
  :not_compared or :shapes_only       => :unsure
  :reference_flagged                  => :unsure
  :faulty(fault)                      => if faults.is_certain(fault) { :bad } else { :unsure }
  else                                => :bad
}

pub table is_about_comparison(judgment: Judgment) -> Bool {
  :unlike_reference(_) or :out_of_phase(_) => true
  :shapes_only or :reference_flagged       => true
  :sound_and_like_reference                => true
  else                                     => false
}

pub fn headline(judgment: Judgment) -> Text {
  claim (result == "This response agrees with itself.") == (judgment == :sound)
  claim (result == "This response agrees with itself and with the reference.")
    == (judgment == :sound_and_like_reference)

  match judgment {
    :flagged => "These poles and zeros can't be a real sensor's."
    :tilted(worst) => "This response is tilted, and off by {mismatch(worst)}."
    :misscaled(worst) => "This response is off by {mismatch(worst)}."
    :unlike_recordings(worst) => "This response and your recordings differ by {mismatch(worst)}."
    :unlike_reference(worst) => "This response and the reference differ by {mismatch(worst)}."
    :faulty(fault) => fault_headline(fault)
    :flagged_elsewhere => "Poles or zeros are flagged elsewhere in this file."
    :out_of_phase(:reversed) => "The polarity is reversed from the reference's."
    :out_of_phase(:shifted(degrees, hertz)) => "The phases differ from the reference's, by {figures.degrees(degrees)} at {figures.hertz(hertz)}."
    :too_little => "There's too little in this file to check its scaling."
    :unknown_motion => "The numbers agree, but the kind of motion couldn't be checked."
    :doubted(:unusual_period(_)) => "The numbers agree, but the poles may be in the wrong unit."
    :doubted(:guessed_frequency(_)) => "The numbers agree, but only at a guessed frequency."
    :fault_elsewhere => "Another channel or epoch in this file needs a look."
    :not_compared => "The file's own numbers agree, but it wasn't compared with the reference."
    :shapes_only => "The shapes agree, but the heights couldn't be compared."
    :reference_flagged => "The curves agree, but poles or zeros are flagged in the reference."
    :sound => "This response agrees with itself."
    :sound_and_like_reference => "This response agrees with itself and with the reference."
  }
}

fn fault_headline(fault: Fault) -> Text {
  match fault {
    :wrong_sign(total) => "The sign of {total.phrase} doesn't match the rest."
    :mixed_labels => "The gains are labeled for different kinds of motion."
    :partly_read(line) => "Line {line} wasn't understood, and could hold a pole."
    :gainless_stage(number) => "Stage {number} has no gain."
  }
}

claim every judgment: Judgment { (tone(judgment) == :good) == judgment.is_all_clear() }
