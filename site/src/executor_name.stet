// An executor's name, which proves nothing, and beside it the address that she has shown is hers.
import ../../share/direction { contained }
import ../../src/account { Executor }

pub view ExecutorName(executor: Executor) {
  <bdi>{contained(executor.name)}</bdi>
  " "
  <b>"({executor.address})"</b>
}
