// What the page says of a stripe.
import ./array { Array }
import ./column

pub table Health | label: Str {
  consistent     | "Consistent"
  mismatched     | "Mismatched"
  one_missing    | "1 missing"
  many_missing   | "2+ missing"
  lost           | "Lost"
}

pub fn health_of(array: Array, stripe: Int) -> Health {
  require 0 <= stripe < array.stripes.size
  spec columns = array.stripes[stripe].columns
  claim (result == :lost) == array.stripes[stripe].is_lost
  claim (result is :many_missing | :lost) == array.misses_two_blocks(stripe)
  claim (result is :consistent | :mismatched) == every bytes in columns { not bytes.has(none) }
  claim (result == :consistent) == every bytes in columns { column.is_consistent(bytes) }

  if array.stripes[stripe].is_lost { return :lost }
  match array.missing_disks(stripe).size {
    0 => if array.stripes[stripe].is_consistent() { :consistent } else { :mismatched }
    1 => :one_missing
    else => :many_missing
  }
}
