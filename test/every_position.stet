// Runs the plain audit on every position of the solver's table.
import parallel
import ../src/address { position_count }
import ../src/solver
import ./plain_audit { checked_verdict }

fn main() {
  table = solver.solve()
  parallel.each_index(position_count, at => { _ = checked_verdict(table, at) })
}
