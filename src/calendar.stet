// Use-by dates and due dates are days on the shop's own calendar.
import settings
import time { Date }
import tzdata
import zone { Zone }

pub fn zone_from_settings() -> Zone {
  name = settings.text("SHOP_ZONE") else return Zone.new_utc()
  tzdata.load("{name}")
    else fail settings.invalid("SHOP_ZONE", "it isn't a zone, as Europe/Paris is")
}

pub fn today() -> Date { settings.Given<Zone>.get().to_local(Clock.now()).date }
