// The words that the rest of the program uses for meat.
import json { Json }
import sql { Row }

// Meat that isn't counted in pieces is loose, and only has a weight.
pub table Kind | is_counted: Bool {
  carcass      | true
  cut          | true
  trim         | false
  bone         | false
  ground       | false
}

pub Kind is Json
pub Kind is Row

pub type Days = Int where 0 <= it <= 3650
