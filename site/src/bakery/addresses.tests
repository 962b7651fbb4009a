// People have these addresses in their bookmarks, and marks saved under them. If a test here fails,
// a change has put another cake at an old address. Undo it, or give the new cakes new addresses.
import codec
import sha256
import ./menu { house_dish }
import ./orders { fill, read_order }

fn drawing_at(id: Str) -> Text {
  dish = house_dish(id) else fill(read_order(id) else panic("that isn't an address"))
  expect dish.id == id
  dish.drawing
}

fn fingerprint(id: Str) -> Text { codec.hex(sha256.sha256(drawing_at(id))[..4]) }

test "an address gives the cake that it always has" {
  expect drawing_at("tricky-4821") == """
        o0%

      % .0o %
        1 1
    . .1. % o o
      2     1
    o o o2% o .

      %2. . o

        % o
    """
}

// These are all the house cakes, and a fresh one from each tin at each level.
test fingerprint {
  "loaf"           => "843afefc"
  "cupcake"        => "5bb5e2e3"
  "tray"           => "ede1c398"
  "sponge"         => "41591031"
  "battenberg"     => "fbc6c256"
  "bundt"          => "03174045"
  "birthday"       => "c98bf95e"
  "doughnut"       => "c89a88c4"
  "heart"          => "a0e3fe80"
  "forest"         => "fd7db5aa"
  "wreath"         => "813a87c7"
  "wedding"        => "80e0714c"
  "gentle-0"       => "6dd42902"
  "gentle-1"       => "ad6e943d"
  "gentle-2"       => "4cc2fe3c"
  "gentle-999999"  => "739a021b"
  "tricky-0"       => "cdb74287"
  "tricky-1"       => "76f78b7e"
  "tricky-2"       => "6c777002"
  "tricky-999999"  => "b68e9c9e"
  "devious-0"      => "be98f492"
  "devious-1"      => "c263059d"
  "devious-2"      => "b581fb62"
  "devious-9013"   => "9940d728"
  "devious-999999" => "b8c58cb7"
}
