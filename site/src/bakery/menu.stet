// The house cakes, in the order that they're offered. Each came from `bake`, and was picked for
// how much it leans on its 1s and 2s.
import ../rules/cake { Cake }
import ../rules/drawing { read_cake }

// `effort` is the most shapes that a cake at this level asks the player to picture at once.
pub table Level | label: Str | effort: Int {
  lesson        | "Lesson"   | 0
  gentle        | "Gentle"   | 0
  tricky        | "Tricky"   | 5
  devious       | "Devious"  | 12
}

pub data Dish { key id: Text, name: Text, level: Level, drawing: Text }

pub fn Dish.cake(self) -> Cake { read_cake(@drawing) else panic("a dish should be a cake") }

pub fn house_dish(id: Str) -> Dish? { menu.first_where(dish => dish.id == id) }

pub const menu: List<Dish> = [
  Dish {
    id: "loaf",
    name: "Little Loaf",
    level: :lesson,
    drawing: """
      o o2o o
      2   2 1
      o1o2o1o
        3   2
      o .0%1o
      """,
  },
  Dish {
    id: "cupcake",
    name: "Cupcake",
    level: :gentle,
    drawing: """
        o o
          2
      . % o %

      o o o .
        1
        . %
      """,
  },
  Dish {
    id: "tray",
    name: "Tea Tray",
    level: :gentle,
    drawing: """
      .1. .1o2.1%
        2   1 1 1
      o o1.2o2.1o
          2 2 0
      o2. o0.3.1.
      1 0 1   3 0
      o1.1.0o o2.
      """,
  },
  Dish {
    id: "sponge",
    name: "Victoria Sponge",
    level: :gentle,
    drawing: """
          %0o
          1 0
        % o o .
        0 1 2 1
      o1o . %1o3o
        1   1 3
      o o2.1o o0%
            2
        o1o2o1.
          1
          o1o
      """,
  },
  Dish {
    id: "battenberg",
    name: "Battenberg",
    level: :gentle,
    drawing: """
      o . o0%2o .
      0   0 1 0 0
      .0o1.1o1o1.
      0 2   3
      .2.1o2% o1o
      2 2 3   0 1
      %1. o o1.1o
        0     1 1
      . o2.1. o1.
        0 2   2
      .0o o o o0.
      """,
  },
  Dish {
    id: "bundt",
    name: "Bundt",
    level: :gentle,
    drawing: """
      .1.1o . .
      1
      . o o o .
      1
      . o   . .
      1 0   1
      o2o3o . o
            1 0
      .1o0.2o1o
      """,
  },
  Dish {
    id: "birthday",
    name: "Birthday Cake",
    level: :tricky,
    drawing: """
          o %

        . o % o
          2
      o %1o2o .2o
      0 1
      o o1.1o o o
            2
      o3. % o o1o
      """,
  },
  Dish {
    id: "doughnut",
    name: "Giant Doughnut",
    level: :tricky,
    drawing: """
        o o o .

      . %1. % % o
      3 1     0
      o o     o1o
              2 1
      o % . %2o o
          2
        . o o o
      """,
  },
  Dish {
    id: "heart",
    name: "Sweetheart",
    level: :tricky,
    drawing: """
      .0o1.   . o o
      0
      o .1o1%2o0o .
        0 1 2 1
      .0% o o . . o
        2 1 2 3
      .0.2.1. .2o o
          1 2
        o1o %2o0.
            1
          .1o o

            o
      """,
  },
  Dish {
    id: "forest",
    name: "Black Forest",
    level: :devious,
    drawing: """
      o1.2o . o o

      o1o2%1o2%0.
                1
      o2%2o3.2o1%
      2
      o % o o . o
      """,
  },
  Dish {
    id: "wreath",
    name: "Winter Wreath",
    level: :devious,
    drawing: """
          o % .
            0 3
        . . o . %
          0 1
      .1.2.1o1o o .
        1 1     1
      % o o   o1.1o
      1 1
      . .0o o o o2.
              1 0
        % . . .1.
          1
          . % o
      """,
  },
  Dish {
    id: "wedding",
    name: "Wedding Cake",
    level: :devious,
    drawing: """
          %0.0o o
            0 0 1
          . % o o
            1
        o %2%1o1o1o
        1   3 1
        o1. o . o o
            1 2
      o o .2. . % o2o
            1
      o % %1o %1o . o
      """,
  },
]
