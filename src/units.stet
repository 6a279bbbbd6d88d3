// The quantities that the library works in. All of them are exact.

pub type Money = Decimal(2)
pub type Percent = Decimal(2) where 0 <= it <= 100

// A result in kWh. Its six places hold any coefficient times any temperature or number of hours.
pub type Energy = Decimal(6)
pub const per_kwh = 1_000_000

// A figure is beyond what its type can hold, which takes trillions of kilowatt-hours.
pub data TooLarge {}

pub TooLarge is Shown {
  fn text(self) -> Text { "the figures are too large to work out exactly" }
}

pub fn to_int(number: i128) -> Int { Int.of(number) else fail TooLarge {} }
