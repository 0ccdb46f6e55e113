import ./plan { Treatment }

// Reads a site's treatments from text such as "..##.", where # is a treated period.
pub fn row(text: Str) -> List<Treatment> {
  text.bytes.map(mark => if mark == '#' { Treatment.treated } else { Treatment.control })
}
