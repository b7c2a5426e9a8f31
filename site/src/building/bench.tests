import ../chemistry/identity { identify }
import ../chemistry/matching { are_same }
import ../chemistry/notation { parse }

fn bench_with(notation: Str, commands: [Command]) -> Bench {
  var bench = Bench(Sketch.tidy(parse(notation)))
  for command in commands { bench.run(command) }
  bench
}

fn Bench.holds(self, notation: Str) -> Bool { are_same(@structure(), parse(notation)) }

test "each atom grows from the one that's selected" {
  carbon = Command.add(:carbon)
  oxygen = Command.add(:oxygen)
  bench = bench_with("", [carbon, carbon, oxygen, :double, :step(-1), oxygen])
  expect identify(bench.structure()) == :aspartate
}

test "a ring is closed by picking its other end, unless that's called off" {
  expect identify(bench_with("CCC", [:ring, :pick(1)]).structure()) == :proline
  expect bench_with("CCC", [:ring, :cancel, :pick(1)]).holds("CCC")
  expect bench_with("CCC", [:ring, :ring, :pick(1)]).holds("CCC")
  expect bench_with("CCC", [:ring, :erase, :pick(1)]).holds("CC")
}

test "erasing closes up a chain, opens a ring and prunes a fork" {
  expect bench_with("CCCCCN", [:pick(3), :erase]).holds("CCCCN")
  expect bench_with("CC1CCC1", [:pick(5), :erase]).holds("CC(C)C")
  expect bench_with("CC(=O)NC", [:pick(3), :erase]).holds("C")
  expect bench_with("CCC", [:erase, :erase, :add(:oxygen)]).holds("CO")
}

test "what couldn't exist is refused" {
  expect bench_with("CC=O", [:add(:carbon)]).refusal == :overfull(:oxygen, false)
  expect bench_with("C(C)C", [:pick(2), :change(:sulfur)]).refusal == :overfull(:sulfur, false)
  expect bench_with("CCC0", [:pick(1), :add(:carbon)]).refusal == :overfull(:nitrogen, true)
  expect bench_with("CCCCCCCCCCCCCC", [:add(:carbon)]).refusal == :too_large
  expect bench_with("", [:erase]).refusal == :fixed_backbone
  expect bench_with("", [:double]).refusal == :no_bond
}

test "undo and redo skip what was refused, and cover starting over" {
  expect bench_with("C", [:add(:oxygen), :double, :add(:carbon), :undo]).holds("CO")
  expect bench_with("C", [:add(:oxygen), :undo, :redo]).holds("CO")
  expect bench_with("C", [:add(:oxygen), :restart]).holds("C")
  expect bench_with("C", [:add(:oxygen), :restart, :undo]).holds("CO")
}

type Move = add(Element) | carbon | pick(u8) | bond(u8, u8) | erase | double | undo

test "any moves leave one connected structure that can be drawn" (moves: List<Move>) {
  var bench = Bench(Sketch.tidy(parse("CC(C)CC")))
  for move in moves {
    size = bench.structure().atoms.size
    before = bench.sketch()
    bench.run(match move {
      :add(element) => :add(element)
      :carbon => :add(:carbon)
      :pick(atom) => :pick(Int(atom) % size)
      :bond(a, b) => :bond(Int(a) % size, Int(b) % size)
      :erase => :erase
      :double => :double
      :undo => :undo
    })

    sketch = bench.sketch()
    expect bench.refusal is none or sketch == before
    expect 0 <= bench.selected() < sketch.points.size == sketch.structure.atoms.size
    expect sketch.points.all(point => point.x.is_finite() and point.y.is_finite())

    // Laying out panics if an atom has come adrift.
    _ = Sketch.tidy(sketch.structure)
  }
}
