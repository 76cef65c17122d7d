// What a fetch reports, for a program that a shop has stored.
import server/scenarios
import ./helpers {
  Caller, by_hand, expect_unreadable, first_feed, first_feed_error, lathe_with, open_shop, outcome,
  revised, shaft, stocked_shop, with_server,
}

with scenarios

test "an F gets a range once an earlier line has set its units" {
  with_server(() => {
    ann = open_shop("ann")
    machine = ann.add_machine()
    for source in [
      "G21 G94\nF200\nT1 M6\nS1000 M3\nG1 Z-30\nM30\n",
      "G21 G94\nT1 M6\nS1000 M3\nG21 G1 Z-30 F200\nM30\n",
    ] {
      expect ann.put_program("shaft", source).status() == 200
      expect outcome(ann.get("{machine}/ranges/shaft")) == "64-144 50-150"
    }
  })
}

// It faces to the center.
const facing: Str =
  "G18 G21 G7 G90 G91.1 G95\nT2 M6\nG96 D2500 S200 M3\nG0 X50 Z0\nG1 X-1 F0.2\nM30\n"

test "turning at constant surface speed has a range, or an unsafe line, on both routes" {
  with_server(() => {
    ann = open_shop("ann")
    machine = ann.add_machine(lathe_with([2]))
    fetchers = ann.fetchers(machine)
    _ = ann.put_program("shaft", facing)
    for asker in fetchers { expect outcome(asker.fetch()) == "63-120 63-150" }

    _ = ann.put_program("shaft", facing.replace("D2500", "D3500"))
    for asker in fetchers {
      expect outcome(asker.fetch()) == "tool_max_rpm" and asker.fetch().int_at("line") == 3
    }
  })
}

test "a program that's only safe with its optional lines run is never given a range" {
  with_server(() => {
    (ann, machine) = stocked_shop("ann")
    source = "G21 G95\nT1 M6\nS1000 M3 F0.3\n/F0.2\nG1 Z-30\nM30\n"
    _ = ann.put_program("shaft", source)
    for caller in Caller.all {
      report = ann.fetcher(caller, machine).fetch()
      expect outcome(report) == "tool_max_feed" and report.int_at("line") == 5
    }
  })
}

// It cuts with tool 2 at 1,000 rpm, and `ending` begins at line 5.
fn cut_then(ending: Str) -> Text { "G21 G94\nT2 M6\nS1000 M3\nG1 Z-5 F200\n{ending}\nM30" }

test "an S on a line that stops the spindle isn't checked until the spindle starts again" {
  with_server(() => {
    ann = open_shop("ann")
    asker = ann.fetcher(:programmer, ann.add_machine(lathe_with([2])))
    for ending in ["S9000 M5", "S9000 T1 M6"] {
      expect ann.put_program("shaft", cut_then(ending)).status() == 200
      expect outcome(asker.fetch()) == "50-200 50-150"
    }

    for (ending, line) in [("S9000\nM5", 5), ("S9000 M5\nM3", 6)] {
      expect ann.put_program("shaft", cut_then(ending)).status() == 200
      report = asker.fetch()
      expect outcome(report) == "machine_max_rpm" and report.int_at("line") == line
      expect report.text_at("reason") == "9000 rpm is over the maximum of 4000 rpm"
    }
  })
}

// ## A T without M6

// It cuts with tool 2, before and after `line_5`.
fn two_cuts(line_5: Str) -> Text {
  "G21 G95\nT2 M6\nS1000 M3\nG1 Z-5 F0.2\n{line_5}\nG1 Z-30 F0.5\nM30\n"
}

test "a T without M6 is unsafe if the machine doesn't have its tool, on both routes" {
  with_server(() => {
    ann = open_shop("ann")
    machine = ann.add_machine(lathe_with([2]))
    fetchers = ann.fetchers(machine)
    for (block, tool) in [("T0101", 101), ("/T7", 7), ("T7", 7)] {
      expect ann.put_program("shaft", two_cuts(block)).status() == 200
      for report in fetchers.map(asker => asker.fetch()) {
        expect outcome(report) == "tool_table" and report.int_at("line") == 5
        expect report.text_at("block") == block and report.int_at("tool") == tool
        expect report.text_at("reason") == "tool {tool} isn't in the tool table"
      }
    }

    expect ann.put(machine, revised(1, lathe_with([2, 7]))).status() == 200
    for asker in fetchers { expect outcome(asker.fetch()) == "71-110 71-109" }
  })
}

test "T0, or a T that's in the tool table, changes nothing until M6" {
  with_server(() => {
    ann = open_shop("ann")
    path = "{ann.add_machine(lathe_with([2]))}/ranges/shaft"
    for block in ["T1", "T2", "T0"] {
      _ = ann.put_program("shaft", two_cuts(block))
      expect outcome(ann.get(path)) == "71-110 71-109"
    }

    _ = ann.put_program("shaft", two_cuts("T7 M6"))
    expect outcome(ann.get(path)) == "tool_table" and ann.get(path).int_at("line") == 6
  })
}

// ## Stored programs that can't be read

test "a program that got into the database unread is never given a range" {
  with_server(() => {
    (ann, machine) = stocked_shop("ann")
    expect ann.get("{machine}/ranges/shaft").text_at("status") == "safe"
    by_hand("update program set revision = 2, source = {shaft.replace("S1000", "G33 S180")}")
    refused = ann.get("{machine}/ranges/shaft")
    expect_unreadable(refused, "line 3 has G33, which isn't supported")
  })
}

test "a stored program whose first F has no units has no range, until it's mended" {
  with_server(() => {
    (ann, machine) = stocked_shop("ann")
    by_hand("update program set revision = 2, source = {first_feed}")
    for caller in Caller.all {
      expect_unreadable(ann.fetcher(caller, machine).fetch(), first_feed_error)
    }

    expect ann.get("/programs/shaft").body == first_feed

    expect ann.put_program("shaft", "G21\n{first_feed}").int_at("revision") == 3
    expect outcome(ann.get("{machine}/ranges/shaft")) == "64-144 50-150"
  })
}
