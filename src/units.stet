// The quantities that the library works in. All of them are exact.
import ./problem { Problem }

pub type Money = Decimal(2)
pub type Percent = Decimal(2) where 0 <= it <= 100
pub type Hours = Decimal(2) where 0 <= it <= 24

// This spans the Earth's records, and keeps out the 99.9 or -9999 that weather files use for a gap.
pub type Celsius = Decimal(2) where -90 <= it <= 60

// A coefficient or a reading that the engineers supply.
pub type Kwh = Decimal(4)
pub type Usage = Kwh where it >= 0

// A result in kWh. Its six places hold any coefficient times any temperature or number of hours.
pub type Energy = Decimal(6)
pub const per_kwh = 1_000_000

// An Energy while it's being worked out, in millionths of a kWh, with room for any product.
pub type MicroKwh = i128

pub fn to_micro(kwh: Kwh) -> MicroKwh { i128(kwh.units) * 100 }

pub fn to_energy(amount: MicroKwh) -> Energy { Energy.units(to_int(amount)) }

pub fn to_int(number: i128) -> Int { Int.of(number) else fail Problem.too_large }
