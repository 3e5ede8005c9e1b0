import ../testing/descriptions { roots }
import ./complex { Complex, pair }

fn flags_of(poles: [Complex], is_digital: Bool) -> List<Flag> {
  UnplottedStage { poles: roots(poles), is_digital }.flags()
}

expect flags_of([Complex(0.9999, 0.0), Complex(-1.01, 0.0)], true) == [:unstable_pole(1)]
expect flags_of([Complex(0.9999, 0.0), Complex(-1.01, 0.0)], false) == [:unstable_pole(0)]
expect flags_of(pair(-0.8, 0.8), true) == [:unstable_pole(0), :unstable_pole(1)]
expect flags_of([Complex(-0.5, 0.5)], each(true, false)) == [:unpaired_pole(0)]
