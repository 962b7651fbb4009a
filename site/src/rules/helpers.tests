import ./cake { Cake }
import ./drawing { read_cake }

pub fn cake_from(drawing: Str) -> Cake { read_cake(drawing) else panic("that isn't a cake") }

// The edge between two squares, which are counted from 0 in reading order.
pub fn between(cake: Cake, first: Int, second: Int) -> Int {
  cake.edges.find_where(edge => edge.first == first and edge.second == second)
    else panic("those squares don't touch")
}
