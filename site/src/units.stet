// The quantities that are typed into a worksheet. Each is an exact decimal, so that nothing is
// rounded between the scale and the verdict. entry.stet says how each is read.

pub type Tenths = Decimal(1)
pub type Hundredths = Decimal(2)
pub type Thousandths = Decimal(3)

// The largest samples, which are of cobbles, weigh about 300 kg.
pub type Grams = Tenths where 0 <= it <= 1_000_000

pub type Percent = Tenths where 0 <= it <= 100

// The percentage of its weight that a sample may lose or gain in the test.
pub type Allowance = Hundredths where 0 <= it <= 10

// The price of a tonne, in any currency.
pub type Price = Hundredths where 0 <= it <= 10_000_000

// The size of a sieve's holes, in millimeters.
pub type Opening = Thousandths where 0 < it <= 500

pub type Tonnes = Tenths where 0 < it <= 1_000_000

pub type Stock = Tenths where 0 <= it <= 1_000_000

pub const max_points = 10

// How far a share may be off, in whole percentage points. It's a feed drift, or a blend's leeway.
pub type Points = Int where 0 <= it <= max_points

// This keeps the exact fractions of a blend well inside an i128.
pub const max_sieves = 30
