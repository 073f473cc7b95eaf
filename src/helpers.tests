// Short ways to write the values that tests need.
import time { Date, YearMonth }
import ./book { Fee }
import ./money { Rupees }

pub fn date(text: Str) -> Date { Date.parse(text) else panic("that isn't a date") }

pub fn month(text: Str) -> YearMonth { YearMonth.parse(text) else panic("that isn't a month") }

pub fn fee(from: Str, rupees: Rupees) -> Fee { Fee { from: month(from), rupees } }
