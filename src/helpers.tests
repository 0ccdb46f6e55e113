import big { Nat }
import ./exposure { Exposure }
import ./plan { Treatment }

// Reads a site's treatments from text such as "..##.", where # is a treated period.
pub fn row(text: Str) -> List<Treatment> {
  text.bytes.map(mark => if mark == '#' { Treatment.treated } else { Treatment.control })
}

// `==` only compares an exposure's fractions, and this lets a test compare its counts.
pub data Counted { control: (Nat, Nat), treated: (Nat, Nat) }

pub fn counts_in(exposures: [Exposure]) -> List<Counted> {
  exposures.map(each => Counted {
    control: (each.control.ways(), each.control.out_of()),
    treated: (each.treated.ways(), each.treated.out_of()),
  })
}
