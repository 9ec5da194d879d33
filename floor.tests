import ./plan { Crew }
import ./samples { small_plan }

// Through `Warehouse.new` each of these crews would need its own skill, which takes gigabytes.
test "a shift's capable staff can be more than a Size holds" {
  crews = (1 << 24) + 1
  var plan = small_plan()
  plan.crews = List.filled(crews, Crew { ..plan.crews[0], experienced: u32.max_value() })
  expect report_shifts([], plan, 1)[0].capable == crews * u32.max_value()
}
