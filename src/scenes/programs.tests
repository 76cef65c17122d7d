// Storing, listing and removing programs.
import server/scenarios
import ./helpers {
  cut_at, digest_of, expect_unreadable, first_feed, first_feed_error, open_shop, shaft,
  stocked_shop, with_server,
}

with scenarios

test "a program is stored, replaced and removed by its name" {
  with_server(() => {
    ann = open_shop("ann")
    expect ann.put_program("shaft", "M30").int_at("revision") == 1
    expect ann.put_program("shaft").int_at("revision") == 2
    expect ann.get("/programs/shaft").body == shaft
    expect ann.get("/programs").json_at("items")
      == `[{"name":"shaft","revision":2,"sha256":"` + digest_of(shaft) + `"}]`

    expect ann.delete("/programs/shaft").status() == 204
    expect ann.get("/programs/shaft").status() == 404
    expect ann.delete("/programs/shaft").status() == 404
  })
}

test "programs are listed by name, a page at a time" {
  with_server(() => {
    ann = open_shop("ann")
    for name in ["c", "a", "b"] { _ = ann.put_program(name) }

    first = ann.get("/programs?limit=2")
    expect first.int_at("items.size") == 2
    expect first.text_at("items.0.name") == "a" and first.text_at("items.1.name") == "b"

    last = ann.get("/programs?limit=2&after={first.text_at("next")}")
    expect last.int_at("items.size") == 1 and last.text_at("items.0.name") == "c"
    expect not last.body.contains(`"next"`)
  })
}

test "a store that's repeated gets its first reply, even once the program is removed" {
  with_server(() => {
    ann = open_shop("ann")
    retrying = ann.sending("idempotency-key", "first")
    saved = retrying.put_program("shaft")
    expect ann.delete("/programs/shaft").status() == 204
    expect retrying.put_program("shaft").body == saved.body
    expect ann.get("/programs/shaft").status() == 404
  })
}

// ## Stores that are refused

test "a program that can't be read is refused with its line, and the last one stays" {
  with_server(() => {
    ann = open_shop("ann")
    _ = ann.put_program("shaft")
    refused = ann.put_program("shaft", shaft.replace("S1000", "G33 S180"))
    expect_unreadable(refused, "line 3 has G33, which isn't supported")
    expect ann.put_program("shaft", "").status() == 422
    latin1 = concat(["M30 (", [u8(0xf6)], ")"])
    expect ann.client.call_with_bytes("PUT", "{ann.path}/programs/shaft", latin1).status() == 422
    expect ann.get("/programs/shaft").body == shaft
  })
}

test "a program that begins with a byte order mark is refused, and is told so" {
  with_server(() => {
    ann = open_shop("ann")
    marked = concat([[u8(0xef), 0xbb, 0xbf], cut_at("0.2")])
    refused = ann.client.call_with_bytes("PUT", "{ann.path}/programs/shaft", marked)
    expect_unreadable(
      refused,
      "line 1 begins with a byte order mark, so save the program as UTF-8 without one",
    )
  })
}

test "an F on the line that first sets the units is refused, and the last program stays" {
  with_server(() => {
    (ann, _) = stocked_shop("ann")
    for source in [copy first_feed, first_feed.replace("G21 G94 F200", "F8 G20 G94")] {
      expect_unreadable(ann.put_program("shaft", source), first_feed_error)
    }

    expect ann.get("/programs/shaft").body == shaft
    expect ann.get("/programs").int_at("items.0.revision") == 1
  })
}

test "a cut under G96 is refused if X could be a diameter or a radius" {
  with_server(() => {
    source = "G18 G21 G90 G91.1 G95\nT2 M6\nG96 D2500 S200 M3\nG0 X50 Z0\nG1 X-1 F0.2\nM30\n"
    expect_unreadable(
      open_shop("ann").put_program("shaft", source),
      "line 5 cuts under G96 where X is unknown, so first give X in a G90 move, with units and G7 or G8 set",
    )
  })
}

test "an arc with no circle is told each way to give it one" {
  with_server(() => {
    source = "G18 G21 G7 G90 G91.1 G95\nT2 M6\nG0 X60 Z0\nG96 D2500 S160 M3\nG2 X60 Z-20 F0.2\nM30"
    refused = open_shop("ann").put_program("shaft", source)
    expect_unreadable(
      refused,
      "line 5 has an arc under G96 that needs either one R, or one I, one K or one of each",
    )
  })
}

test "a numbered block-delete switch is refused" {
  with_server(() => {
    source = "G21 G95\nT1 M6\nS1000 M3\n/M8\nG1 Z-30 F0.2\n/2 M9\nM30\n"
    refused = open_shop("ann").put_program("shaft", source)
    expect_unreadable(refused, "line 6 has something other than words such as G1 and X2.5")
  })
}

test "a program that's only readable with its optional lines run is refused" {
  with_server(() => {
    source = "G21 G95\nT1 M6\nS1000 M3\n/F0.2\nG1 Z-30\nM30\n"
    refused = open_shop("ann").put_program("shaft", source)
    expect_unreadable(refused, "line 5 needs a feed (F) to be set (with optional lines skipped)")
  })
}
