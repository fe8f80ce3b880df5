// The island's calendar.
import time

// The Galápagos are six hours behind UTC all year.
pub fn date_at(moment: Moment) -> time.Date { time.date(moment - 6h) }
