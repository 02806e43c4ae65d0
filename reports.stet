// What a revision changed.

import ./links { Link }
import ./refusals { Refusal }

// Compares the table before a call with the table after it, and says nothing of the steps between.
pub data Report {
  gained: List<Link>,         // Accepted after but not before, in the order they were accepted.
  lost: List<Link>,           // Accepted before but not after, in their former order.
  newly_held: List<Refusal>,  // Held after but not before, oldest first, and what blocks each now.
}
