import time { Date }
import zone

const irish_time = zone.parse_posix("GMT0IST,M3.5.0/1,M10.5.0") else panic("that's a zone")

// Days and months begin at midnight in Ireland, which in summer is an hour ahead of UTC.
pub fn day_at(moment: Moment) -> Date { irish_time.to_local(moment).date }

expect time.parse("2027-03-31T23:00:00Z").map(day_at) == Date.of(2027, 4, 1)
expect time.parse("2027-10-31T23:59:59Z").map(day_at) == Date.of(2027, 10, 31)
