// Helpers that the tests share.
import time { Date }
import ./terms { Day }

pub fn date(text: Str) -> Date { Date.read(text) else panic("a test's date is valid") }

pub fn day(text: Str) -> Day { date(text).day_number() }
