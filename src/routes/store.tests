import bytes
import /src/limits { too_long }

// Measuring two lists cancels out the memory that any list takes. Their sizes are powers of two,
// since an allocation is rounded up.
test "a state takes four bytes" {
  state = State { packed: packed16.pack(too_long, office), last: office, is_first: true }
  few = bytes.memory_size(List.filled(1024, state)) else panic("a list can be measured")
  expect bytes.memory_size(List.filled(2048, state)) == few + 4 * 1024
}
