import bytes
import ./sets { each_site }

test "the states fill the table, with no cell shared or left over" {
  site_count = each(0..=8)
  var states = States.new(site_count)
  for visited in 0..1 << site_count {
    each_site(visited, last => {
      expect states.get(visited, last) == unreached
      states.set(visited, last, packed32.pack(visited, last))
      expect states.get(visited, last) == packed32.pack(visited, last)
    })
  }

  expect not states.cells.has(unreached)
}

test "twenty sites have a cell for each of their 20 * 2^19 states" {
  expect States.new(max_sites).cells.size == 10_485_760
}

test "the table takes four bytes for each state" {
  size = bytes.memory_size(States.new(16)) else panic("a table can be measured")
  expect size / (16 << 15) == 4 and size % (16 << 15) < 100
}
