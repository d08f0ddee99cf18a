import random
import ./tests/helpers { any_spacings, extra_probes, most_extra_probes, table_sizes }

test "evenly spaced pairs don't crowd a table of any size" {
  set_time_limit(120s)
  var rng = random.new(1)
  size = each(table_sizes)
  for _ in 0..100 {
    [left, right] = any_spacings(edit rng, 2) else panic("there are two")
    probes = extra_probes(size, n => home(Pair { left: left.at(n), right: right.at(n) }, size))
    expect probes <= most_extra_probes
  }
}
