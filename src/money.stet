// Amounts of money. What changes hands is in whole rupees, and a share of a fee is to the paisa.

// Ten crore. With no amount above this, the sums of a book that fits in memory fit in an Int.
pub const max_rupees = 100_000_000

// One fee, payment or transfer, as it's written in the book.
pub type Rupees = Int where 0 <= it <= max_rupees
pub type SignedRupees = Int where -max_rupees <= it <= max_rupees

// Rupees and paise.
pub type Money = Decimal(2)

pub fn exact(rupees: Int) -> Money { Money.units(rupees * 100) }
