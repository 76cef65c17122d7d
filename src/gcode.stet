// Reads a part program line by line, and has a controller run each.
import ./block { Block }
import ./block_delete { Switch, is_optional }
import ./commands
import ./controller { Controller }
import ./meaning { blocks_in, commands_in, cuts, lines_of, lines_run, needs_no_guess }
import ./words

pub const max_lines = 1_000_000

pub data Unreadable { line: Int, reason: Text }

// Skipping a line can change the tool, speed, feed or diameter of those after it, so a program has
// to be readable both ways.
pub fn check(source: Str) {
  // Nothing has to be guessed, whichever way the switch is set.
  claim if succeeds {
    every switch: Switch { is_whole(lines_run(source, switch)) }
  }

  _ = read(source, :off)
  if has_optional_line(source) { _ = read(source, :on) }
}

pub fn has_optional_line(source: Str) -> Bool {
  claim result == meaning.has_optional_line(source)

  lines(source).any(text => is_optional(text))
}

// Returns a block for each line that's run and has any words.
pub fn read(source: Str, switch: Switch) -> List<Block> {
  spec all = lines_run(source, switch)

  // Each block has the tool, speed, feed and axes that are in force on its line.
  claim if succeeds { result == blocks_in(all) }

  // No cut is dropped, or taken for a rapid move.
  claim if succeeds { has_every_cut(result, all) }

  // A program is refused if any of it would have to be guessed, or if it was cut short.
  claim if succeeds { is_whole(all) }

  var blocks = List<Block>(), controller = Controller.new(), line = 0
  for text in lines(source) {
    invariant 0 <= line <= all.size
      and _rest.remaining() == meaning.without_last(source.bytes, '\n').parts('\n')[line..]
    invariant blocks == blocks_in(all[..line])
    invariant controller.follows(commands_in(all[..line]))
    invariant needs_no_guess(all[..line]) and has_every_cut(blocks, all[..line])

    line += 1
    if line > max_lines {
      fail Unreadable { line, reason: "is past the most lines allowed" }
    }

    if switch.skips(text) { continue }

    {
      found = words.split(text.trim_suffix("\r"))
      if not found.is_empty() {
        blocks.push(
          controller.run(commands.read(found), line, proof_only(commands_in(all[..line - 1])))
        )
      }
    } catch refusal {
      fail Unreadable { line, reason: switch.explain(refusal.reason) }
    }
  }

  // A program that was cut short would get a range that's too wide for the whole of it.
  if not controller.has_ended {
    fail Unreadable {
      line,
      reason: switch.explain("is the last, and no M2 or M30 has ended the program"),
    }
  }

  blocks
}

spec fn is_whole(texts: [List<u8>]) -> Bool {
  needs_no_guess(texts) and commands_in(texts).any(command => command.ends_program)
}

spec fn has_every_cut(blocks: [Block], texts: [List<u8>]) -> Bool {
  every line in 1..=texts.size {
    if cuts(commands_in(texts[..line])) {
      blocks.any(block => block.line == line and block.feed is not none)
    }
  }
}

// Returns the text of one of `read`'s blocks.
pub fn text_of(block: Block, source: Str) -> Str {
  proved require 1 <= block.line <= lines_of(source).size
  claim never panics
  claim result.bytes == lines_of(source)[block.line - 1].trim()

  (lines(source).get(block.line - 1) else panic("the block is from this source")).trim()
}

fn lines(source: Str) -> Parts { source.trim_suffix("\n").split('\n') }
