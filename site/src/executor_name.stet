// An executor's name, which proves nothing, and beside it the address that she has shown is hers.
import ../../src/account { Executor }

// The name can't turn the address, as with any DirectionSafe. The `bdi` also lays out the name's
// own words from right to left if it begins in Hebrew or Arabic, and executor_name.css keeps it in
// one box.
pub view ExecutorName(executor: Executor) {
  <bdi>{executor.name}</bdi>
  " "
  <b>"({executor.address})"</b>
}
