// The quantities that people enter. They're all exact, so a total never depends on the order in
// which it was added up. The limits are well beyond any ship, and are there to catch slips.
import time

pub type Id = Int where 0 <= it <= 1_000_000_000
pub type Name = Text where not it.is_blank(), "Enter a name."

pub type Meters = Decimal(2)
pub type Coordinate = Meters where -1000 <= it <= 1000, "Enter from -1,000 to 1,000 m."
pub type Length = Meters where 0 <= it <= 1000, "Enter from 0 to 1,000 m."

pub type Millimeters = Decimal(1)
pub type Thickness = Millimeters where 1 <= it <= 500, "Enter from 1 to 500 mm."

pub type Tonnes = Decimal(1)
pub type Kilograms = Int where 1 <= it <= 10_000_000, "Enter from 1 to 10,000,000 kg."
pub type WorkingDays = Int where 1 <= it <= 500, "Enter from 1 to 500 working days."
pub type PlanDate = time.Date where 2000 <= it.year <= 2099, "Enter a date from 2000 to 2099."

// The mill doesn't keep the yard's holidays, so these are calendar days.
pub type LeadTime = Int where 0 <= it <= 730, "Enter from 0 to 730 days."
