import ./samples { lathe }

fn found(steps: Str) -> Finding { find("G21 G95\n{steps}\nM30", lathe()) }

fn why(steps: Str) -> Text {
  :unsafe(problem) = found(steps) else return "safe"
  problem.reason
}

expect json.encode(found("T1 M6 S1000 M3 G1 Z1 F0.2"))
  == `{"status":"safe","feed":{"min":80,"max":120},"spindle":{"min":80,"max":120}}`

// The feed is the same, so it's the new speed that breaks the limit.
expect json.encode(found("T1 M6 S1000 M3 G1 Z1 F0.2\nS1501\n  Z2 (finish)"))
  == `{"status":"unsafe","line":4,"block":"Z2 (finish)","tool":1,"limit":"tool_max_feed",`
    + `"reason":"300.2 mm/min is over the maximum of 288 mm/min"}`

expect why("T1 M6 S4001 M3") == "4001 rpm is over the maximum of 4000 rpm"
expect why("T1 M6 G1 Z1 F0.2") == "0 rpm is under the minimum of 1 rpm"
expect why("T1 M6 S50 M3 G1 Z1 F0.2") == "10 mm/min is under the minimum of 128 mm/min"
expect why("G0 Y1") == "the machine doesn't have that axis"
expect why("T3 M6 S100 M3") == "tool 3 isn't in the tool table"
expect why("T1 S100 M3") == "no tool has been loaded with M6"

// Returns the line, the tool and the reason of a fault in the tool table.
fn missing_tool(steps: Str) -> Text {
  :unsafe(problem) = found(steps) else return "safe"
  expect problem.limit == :tool_table
  "{problem.line} T{problem.tool else 0}: {problem.reason}"
}

test "a T without M6 that isn't in the table is reported ahead of its line's other faults" {
  rest = each("", "G1 Z1 F0.2", "G1 Z1 F9", "S9000", "G0 Y1", "M5")
  expect missing_tool("T1 M6 S1000 M3\nT7 {rest}") == "3 T7: tool 7 isn't in the tool table"
  expect missing_tool("T99999999") == "2 T99999999: tool 99999999 isn't in the tool table"
  expect missing_tool("T7\nM6") == "2 T7: tool 7 isn't in the tool table"
}

test "if the tool in use fails the tool table too, that's the one that's reported" {
  expect missing_tool("T3 M6\nT7 S100 M3") == "3 T3: tool 3 isn't in the tool table"
  expect missing_tool("T7 G1 Z1 F0.2") == "2 T0: no tool has been loaded with M6"

  // One that's idle doesn't.
  expect missing_tool("T3 M6") == "safe"
  expect missing_tool("T3 M6\nT7") == "3 T7: tool 7 isn't in the tool table"
}

test "an F that RS274/NGC reads as 200 inches a minute doesn't get the range of 200 mm" {
  source = "G20 G94\nT1 M6 S1000 M3\nG21 F200\nG1 Z1\nM30"
  expect find(source, lathe()) fails gcode.Unreadable { line: 3, .. }
}
