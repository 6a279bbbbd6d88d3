import time { Date }

// Counts days from the start of 2026, so day(1) is 1 January.
pub fn day(number: Int) -> Date {
  Date.of(2025, 12, 31)?.plus_days(number) else panic("that's a date")
}
