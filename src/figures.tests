import ./counters { Counters }

expect count(1200, is_partial: true) == ">=1,200"
expect milliseconds(1_999_009, is_partial: false) == "1,999.009"
expect share(2, Total { micros: 3, is_partial: true }) == "~66.6%"

expect change(Change { micros: 1_000_001, certainty: :exact }) == "+1,000.001"
expect change(Change { micros: -1, certainty: :at_most }) == "<=-0.001"
expect change(Change { micros: 0, certainty: :at_least }) == ">=0.000"

expect change(Change { micros: -Int.max_value(), certainty: :unknown })
  == "~-9,223,372,036,854,775.807"

fn average(rows: Count, executions: Count, is_partial: Bool = false) -> Text {
  rows_per_execution(Work { counters: Counters { rows, executions }, is_partial })
}

expect average(29, 3) == "9.6"
expect average(29, 3, is_partial: true) == "~9.6"
expect average(Int.max_value() - 1, Int.max_value()) == "0.9"
expect average(0, 0) == "-"
expect average(0, 0, is_partial: true) == "?"
