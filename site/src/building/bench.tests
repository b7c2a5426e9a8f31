import random
import ../chemistry/acids { Acid }
import ../chemistry/identity { identify }
import ../chemistry/matching { are_same }
import ../chemistry/notation { parse }
import ../chemistry/structure { Bond }
import ../drawing/camera { Camera, stage_height, stage_width }
import ../drawing/layout { expect_no_atom_hidden }

fn bench_with(notation: Str, commands: [Command]) -> Bench {
  var bench = Bench(Sketch.tidy(parse(notation)))
  for command in commands { bench.run(command) }
  bench
}

fn Bench.holds(self, notation: Str) -> Bool { are_same(@structure(), parse(notation)) }

test "each atom grows from the one that's selected" {
  carbon = Command.add(:carbon)
  oxygen = Command.add(:oxygen)
  bench = bench_with("", [carbon, carbon, oxygen, :double, :step(-1), oxygen])
  expect identify(bench.structure()) == :aspartate
}

test "a ring is closed by picking its other end, unless that's called off" {
  expect identify(bench_with("CCC", [:ring, :pick(1)]).structure()) == :proline
  expect bench_with("CCC", [:ring, :cancel, :pick(1)]).holds("CCC")
  expect bench_with("CCC", [:ring, :ring, :pick(1)]).holds("CCC")
  expect bench_with("CCC", [:ring, :erase, :pick(1)]).holds("CC")
}

test "erasing closes up a chain, opens a ring and prunes a fork" {
  expect bench_with("CCCCCN", [:pick(3), :erase]).holds("CCCCN")
  expect bench_with("CC1CCC1", [:pick(5), :erase]).holds("CC(C)C")
  expect bench_with("CC(=O)NC", [:pick(3), :erase]).holds("C")
  expect bench_with("CCC", [:erase, :erase, :add(:oxygen)]).holds("CO")
}

test "what couldn't exist is refused" {
  expect bench_with("CC=O", [:add(:carbon)]).refusal == :overfull(:oxygen, false)
  expect bench_with("C(C)C", [:pick(2), :change(:sulfur)]).refusal == :overfull(:sulfur, false)
  expect bench_with("CCC0", [:pick(1), :add(:carbon)]).refusal == :overfull(:nitrogen, true)
  expect bench_with("CCCCCCCCCCCCCC", [:add(:carbon)]).refusal == :too_large
  expect bench_with("", [:erase]).refusal == :fixed_backbone
  expect bench_with("", [:double]).refusal == :no_bond
}

test "undo and redo skip what was refused, and cover starting over" {
  expect bench_with("C", [:add(:oxygen), :double, :add(:carbon), :undo]).holds("CO")
  expect bench_with("C", [:add(:oxygen), :undo, :redo]).holds("CO")
  expect bench_with("C", [:add(:oxygen), :restart]).holds("C")
  expect bench_with("C", [:add(:oxygen), :restart, :undo]).holds("CO")
}

test "a new start is built on from its last atom, and can be undone, redone and restarted from" {
  var bench = bench_with("", [:add(:carbon), :add(:nitrogen), :add(:carbon), :ring])
  bench.start_from(Sketch.tidy(parse("CC")))
  expect bench.is_at_start() and bench.ring_from is none
  for (command, notation) in [
    (Command.undo, "CNC"),
    (:redo, "CC"),
    (:add(:oxygen), "CCO"),
    (:restart, "CC"),
  ] {
    bench.run(command)
    expect bench.holds(notation)
  }
}

test "each element takes just as many bonds as it can make" {
  for (notation, room) in [("C", 3), ("N", 2), ("O", 1), ("S", 1)] {
    var bench = bench_with(notation, [])
    for _ in 0..4 {
      bench.run(:pick(2))
      bench.run(:add(:carbon))
    }

    expect bench.structure().side_size() == 1 + room
  }
}

// An atom is given as any number, which is wrapped round to one that's on the board.
type Move =
  | add(Element)
  | carbon
  | sprout(parent: u8, x: i8, y: i8)
  | change(Element)
  | double
  | bond(u8, u8)
  | erase
  | pick(u8)
  | step(is_forward: Bool)
  | ring
  | cancel
  | undo
  | redo
  | restart

fn command_for(move: Move, size: Int) -> Command {
  match move {
    :add(element) => :add(element)
    :carbon => :add(:carbon)
    :sprout(parent, x, y) => :sprout(Int(parent) % size, Point { x: F64(x) / 8.0, y: F64(y) / 8.0 })
    :change(element) => :change(element)
    :double => :double
    :bond(a, b) => :bond(Int(a) % size, Int(b) % size)
    :erase => :erase
    :pick(atom) => :pick(Int(atom) % size)
    :step(is_forward) => :step(if is_forward { 1 } else { -1 })
    :ring => :ring
    :cancel => :cancel
    :undo => :undo
    :redo => :redo
    :restart => :restart
  }
}

// This reads only the lists of atoms and bonds, and uses none of the code's helpers or limits.
fn expect_possible(structure: Structure) {
  var used = List.filled(structure.atoms.size, 0), reached = Set.of([0, 1])
  for bond in structure.bonds {
    expect bond.to >= 2 and bond.order is 1 | 2
    expect structure.bonds.count(it => (it.from, it.to) == (bond.from, bond.to)) == 1
    used[bond.from] += bond.order
    used[bond.to] += bond.order
  }

  expect structure.atoms.size <= 16 and used[0] <= 2 and used[1] <= 1
  for atom, element in structure.atoms { expect used[atom] <= [4, 3, 2, 2][Int(element)] }

  for _ in structure.atoms {
    for bond in structure.bonds {
      if reached.has(bond.from) { reached.add(bond.to) }
      if reached.has(bond.to) { reached.add(bond.from) }
    }
  }

  expect reached.size == structure.atoms.size
}

fn expect_on_stage_in_close_up(points: [Point]) {
  camera = Camera.showing(points, is_close_up: true)
  radius = 0.3 * camera.zoom * camera.swell
  for point in points {
    expect (camera.offset.x + camera.zoom * point.x).abs() + radius < stage_width / 2.0
    expect radius - stage_height < camera.offset.y + camera.zoom * point.y < -radius
  }
}

fn expect_drawable(bench: Bench) {
  sketch = bench.sketch()
  expect 0 <= bench.selected() < sketch.points.size == sketch.structure.atoms.size
  expect 0 <= (bench.ring_from else 0) < sketch.points.size
  expect sketch.points.all(point => point.x.is_finite() and point.y.is_finite())
  expect_no_atom_hidden(sketch.points)
  expect_on_stage_in_close_up(sketch.points)

  // Laying out panics if an atom has come adrift.
  _ = Sketch.tidy(sketch.structure)
}

// What a command that was accepted has to have done to the structure. `bench` is from before it.
fn expect_effect(bench: Bench, command: Command, after: Structure) {
  (before, selected) = (bench.structure(), bench.selected())
  match command {
    :add(element) => expect_grown(before, selected, element, after)
    :sprout(parent, _) => expect_grown(before, parent, :carbon, after)
    :change(element) => expect after == before.with_element(selected, element)
    :bond(a, b) => expect_bonded(before, a, b, after)
    :pick(atom) => expect_bonded(before, bench.ring_from else atom, atom, after)
    :double => expect before.neighbors(selected)
      .any(it => after == before.with_order(selected, it, 3 - before.order(selected, it)))
    :erase => {
      // Only a fork can take other atoms with it.
      lost = before.atoms.size - after.atoms.size
      expect lost == 1 or (lost > 1 and before.neighbors(selected).size > 2)
      if lost == 1 { expect after.atoms == before.without(selected).atoms }
    }
    :step(_) | :ring | :cancel => expect after == before
    :restart => expect after == bench.starting_structure()
    :undo | :redo => {}
  }
}

fn expect_grown(before: Structure, parent: Int, element: Element, after: Structure) {
  expect after.atoms == before.atoms + [element]
  expect after.bonds == before.bonds + [Bond { from: parent, to: before.atoms.size, order: 1 }]
}

fn expect_bonded(before: Structure, a: Int, b: Int, after: Structure) {
  expect after
    == if a == b { before } else { before.with_order(a, b, [1, 2, 1][before.order(a, b)]) }
}

// Makes each move, and checks the board after it. Returns the reasons for those that were refused.
fn play(start: Sketch, moves: [Move]) -> List<Refusal> {
  var bench = Bench(start), refusals = List<Refusal>()

  // Undo and redo move along this list of the sketches that there have been.
  var versions: List<Sketch> = [start], at = 0
  for move in moves {
    before = copy bench
    command = command_for(move, before.structure().atoms.size)
    bench.run(command)

    if bench.refusal is some(refusal) {
      refusals.push(refusal)
    } else if command == :undo {
      at = max(at - 1, 0)
    } else if command == :redo {
      at = min(at + 1, versions.size - 1)
    } else {
      expect_effect(before, command, bench.structure())
      if bench.sketch() != before.sketch() {
        versions.truncate(at + 1)
        versions.push(bench.sketch())
        at += 1
      }
    }

    expect bench.sketch() == versions[at] and bench.can_undo() == (at > 0)
    expect_possible(bench.structure())
    expect_drawable(bench)
  }

  refusals
}

test "any moves leave one connected structure that can be drawn" (acid: Acid, moves: List<Move>) {
  _ = play(Sketch.tidy(parse("CC(C)CC")), moves)
  _ = play(Sketch.of_acid(acid), moves)
}

test "a real side chain can be drawn with a bond between any two of its atoms" {
  for acid in Acid.all {
    start = Sketch.tidy(acid.usual_drawing().skeleton())
    for b in 0..start.points.size {
      for a in 0..b { _ = play(start, [:bond(u8(a), u8(b))]) }
    }
  }
}

// Generated lists are too short, and start over too often, to fill a board or to tangle it.
fn long_session(seed: Int) -> List<Move> {
  var rng = random.new(seed), moves = List<Move>()
  for _ in 0..300 {
    (a, b) = (u8(rng.below(256)), u8(rng.below(256)))
    element = Element.all[rng.below(4)]
    moves.push(match rng.below(100) {
      0..=11 => :add(element)
      12..=29 => :sprout(a, i8.wrap(b), i8.wrap(rng.below(256)))
      30..=34 => :change(element)
      35..=39 => :double
      40..=51 => :bond(a, b)
      52..=61 => :erase
      62..=76 => :pick(a)
      77..=80 => :step(a < b)
      81..=86 => :ring
      87..=88 => :cancel
      89..=94 => :undo
      95..=98 => :redo
      else => :restart
    })
  }

  moves
}

test "a long session keeps to the limits" (seed: Int) {
  set_time_limit(120s)
  _ = play(Sketch.tidy(Structure.bare()), long_session(seed))
}

test "long sessions do run into each limit" {
  refusals = [1, 2, 3].flat_map(seed => play(Sketch.tidy(Structure.bare()), long_session(seed)))
  expect refusals.has(:too_large) and refusals.has(:fixed_backbone)
  expect refusals.has(:overfull(:carbon, true)) and refusals.has(:overfull(:nitrogen, true))
  expect Element.all.all(element => refusals.has(:overfull(element, false)))
}
