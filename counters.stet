// Numbers for links and rows, which are never used twice.

// This is the one place where the package can panic. At a billion numbers a second, it would take
// nearly 300 years to get here.
pub fn next_number(number: Int) -> Int {
  claim result == number + 1

  number.checked_add(1) else panic("a table has used 2^63 numbers for its links or its rows")
}
