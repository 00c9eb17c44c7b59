// A small lamb shop, for the tests that need no server.
import time { Date }
import ./meat { Cut }

pub const lamb = Cut { id: 1, kind: :carcass }
pub const loin = Cut { id: 2, kind: :cut }
pub const chop = Cut { id: 3, kind: :cut, keeps_days: 4 }
pub const roast = Cut { id: 4, kind: :cut }
pub const trim = Cut { id: 5, kind: :trim }
pub const bone = Cut { id: 6, kind: :bone }
pub const mince = Cut { id: 7, kind: :ground, keeps_days: 2 }

pub fn march(day: Int) -> Date { Date.of(2027, 3, day) else panic("March has that day") }
