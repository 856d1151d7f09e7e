import ./helpers { march }
import ./rating { Flow }

test "a flow is published in full, with three decimal places" (flow: Flow) {
  var rows = Rows()
  rows[("obidos", march(1))] = Row { outcome: :flow(flow, :good), sources: :manual }
  digits = "{flow.units / 1000}.{(flow.units % 1000).zero_pad(3)}"
  expect flows(rows).lines()[1] == "obidos,2026-03-01,{digits},good,manual"
}
