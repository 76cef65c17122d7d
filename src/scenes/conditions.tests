// If-Match and If-None-Match, on a store or a removal.
import tasks
import server/scenarios { Reply, wait }
import ./helpers {
  Worker, cut_at, digest_of, hold_slow_programs, open_shop, shaft, sign_up, slow_down_saves,
  stocked_shop, with_server,
}

with scenarios

fn tag_of(source: Str) -> Text { "\"{digest_of(source)}\"" }

fn Worker.if_match(self, source: Str) -> Worker { @sending("if-match", tag_of(source)) }

fn Worker.if_new(self) -> Worker { @sending("if-none-match", "*") }

fn expect_changed(reply: Reply) {
  expect reply.status() == 412 and reply.text_at("code") == "program_changed"
}

fn expect_only_shaft(ann: Worker, source: Str, revision: Int) {
  listed = ann.get("/programs")
  expect listed.int_at("items.size") == 1 and listed.int_at("items.0.revision") == revision
  expect ann.get("/programs/shaft").body == source
}

test "a store or a removal from an old copy doesn't undo a colleague's edit" {
  with_server(() => {
    ann = open_shop("ann")
    expect ann.if_new().put_program("shaft", cut_at("0.2")).int_at("revision") == 1
    expect_changed(ann.if_new().put_program("shaft", cut_at("0.2")))
    tag = ann.get("/programs/shaft").header("etag")
    expect tag == `"ccbe0ee171d99d7527c6a00d0f95f31ab8172d8edafc0953024ad88f018cb62c"`

    from_first = ann.sending("if-match", tag)
    expect from_first.put_program("shaft", cut_at("0.15")).int_at("revision") == 2
    expect_changed(from_first.put_program("shaft", cut_at("0.21")))
    expect_changed(from_first.delete("/programs/shaft"))
    expect_changed(from_first.put_program("pin", cut_at("0.21")))
    expect_changed(ann.if_new().delete("/programs/shaft"))
    expect_only_shaft(ann, cut_at("0.15"), revision: 2)

    expect ann.if_match(cut_at("0.15")).delete("/programs/shaft").status() == 204
  })
}

// A scene's client leaves out an empty header, so test/racing_stores.py sends those.
test "any other value of If-Match or If-None-Match gets 400, and changes nothing" {
  with_server(() => {
    (ann, _) = stocked_shop("ann")
    tag = tag_of(shaft)
    matches: List<Text> = [
      `"2"`,
      `""`,
      "*",
      digest_of(shaft),
      tag.upper_ascii(),
      "W/{tag}",
      "{tag}, {tag}",
      tag[..65],
      "{tag[..64]}\"",
      "{tag[..64]}g\"",
      "{tag[..65]}0\"",
    ]
    senders = matches.map(value => ann.sending("if-match", value))
      + [tag[..], `"*"`, "*, *"].map(value => ann.sending("if-none-match", value))
    for sender in senders {
      expect sender.put_program("shaft", "M30").status() == 400
      expect sender.delete("/programs/shaft").status() == 400
    }

    expect_only_shaft(ann, shaft, revision: 1)
  })
}

test "a bad header's 400 comes ahead of a 422 and a missing program's 404" {
  with_server(() => {
    sender = open_shop("ann").sending("if-match", `"2"`)
    expect sender.put_program("shaft", "G33").status() == 400
    expect sender.delete("/programs/shaft").status() == 400
  })
}

test "an outsider's reply, a 422 and a missing program's 404 come ahead of a 412" {
  with_server(() => {
    (ann, _) = stocked_shop("ann")
    bo = Worker { name: "bo", client: sign_up("bo"), path: ann.path }
    for outsider in [
      bo.if_match("M30"),
      bo.if_match(shaft),
      bo.if_new(),
      bo.sending("if-match", "2"),
    ] {
      for reply in [outsider.put_program("shaft"), outsider.delete("/programs/shaft")] {
        expect reply.status() == 404 and reply.body == bo.put_program("shaft").body
      }
    }

    for sender in [ann.if_match("M30"), ann.if_new()] {
      expect sender.put_program("shaft", "G33").status() == 422
      expect sender.delete("/programs/pin").status() == 404
      expect sender.get("/programs/shaft").body == shaft  // Reading has no conditions.
    }
  })
}

test "a repeat of a store with a condition gets its first reply, unless that was a 412" {
  with_server(() => {
    (ann, _) = stocked_shop("ann")
    retrying = ann.sending("idempotency-key", "first")
    expect_changed(retrying.if_new().put_program("shaft", "M30"))
    for _ in 0..2 {
      expect retrying.if_match(shaft).put_program("shaft", "M30").int_at("revision") == 2
    }
  })
}

// ## Races

fn slow_text(number: Int) -> Text { "M30 (slow {number})" }

test "of 8 stores at once from the same text, one is saved" {
  with_server(() => {
    (ann, _) = stocked_shop("ann")
    slow_down_saves()
    (_, replies) = tasks.all(
      () => hold_slow_programs(1s),
      () => {
        wait(200ms)
        tasks.map_index(8, n => ann.if_match(shaft).put_program("shaft", slow_text(n)))
      },
    )
    winner = replies.find_where(reply => reply.status() == 200) else panic("one has to win")
    for n, reply in replies {
      if n != winner { expect_changed(reply) }
    }

    expect_only_shaft(ann, slow_text(winner), revision: 2)
  })
}

// The shaft may begin as text 0, and each of three callers stores the next, or removes it.
type TextNumber = Int where 0 <= it <= 3

type Wish = any_text | text(TextNumber) | no_text | text_and_none(TextNumber)

data Write { wish: Wish, removes: Bool }

data Shaft { source: Text, revision: Int }

fn Write.send(self, ann: Worker, source: Str) -> Int {
  sender = match @wish {
    :any_text => copy ann
    :text(number) => ann.if_match(slow_text(number))
    :no_text => ann.if_new()
    :text_and_none(number) => ann.if_match(slow_text(number)).if_new()
  }

  reply = if @removes {
    sender.delete("/programs/shaft")
  } else {
    sender.put_program("shaft", source)
  }

  reply.status()
}

// What it does if it has the shop to itself. Returns its status.
fn Write.model(self, edit stored: Shaft?, source: Str) -> Int {
  if @removes and stored is none { return 404 }
  is_granted = match @wish {
    :any_text => true
    :text(number) => stored?.source == slow_text(number)
    :no_text => stored is none
    :text_and_none(_) => false
  }

  if not is_granted { return 412 }
  stored = if @removes { none } else { Shaft { source, revision: (stored?.revision else 0) + 1 } }
  if @removes { 204 } else { 200 }
}

fn stored_shaft(ann: Worker) -> Shaft? {
  shown = ann.get("/programs/shaft")
  if shown.status() == 404 { return none }
  Shaft { source: shown.body, revision: ann.get("/programs").int_at("items.0.revision") }
}

test "writes that race end as if they had come one at a time, each with its condition met" (
  rounds: [([Write; 3], Bool); 8],
  is_staggered: Bool,
) {
  set_time_limit(5m)
  with_server(() => {
    ann = open_shop("ann")
    slow_down_saves()
    for (writes, begins_stored) in rounds {
      _ = ann.delete("/programs/shaft")
      if begins_stored { _ = ann.put_program("shaft", slow_text(0)) }
      before = stored_shaft(ann)

      // Every store is held up just before it writes, until the others have begun.
      statuses = tasks.map_index(4, n => {
        if n == 0 {
          hold_slow_programs(1s)
          return 0
        }

        wait(if is_staggered { 200ms * n } else { 200ms })
        writes[n - 1].send(ann, slow_text(n))
      })

      after = stored_shaft(ann)
      expect [[1, 2, 3], [1, 3, 2], [2, 1, 3], [2, 3, 1], [3, 1, 2], [3, 2, 1]].any(order => {
        var stored = copy before
        for n in order {
          if writes[n - 1].model(edit stored, slow_text(n)) != statuses[n] { return false }
        }

        stored == after
      })
    }
  })
}
