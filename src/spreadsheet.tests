import csv
import ./end_to_end/roads { gate_and_bridge }
import ./helpers { plan_for, road_of }

fn sheet_of(text: Str) -> Text {
  road = road_of(text)
  describe(road, plan_for(road))
}

test "a row has the cycle, and a plain signal's last field is empty" {
  expect sheet_of(gate_and_bridge) == """
    Signal,Traffic,At (m),Cycle,Offset,Green,Green ends,Then all-red
    Gate,outbound,0,60,0.0,30.0,30.0,
    Gate,inbound,0,60,0.0,30.0,30.0,
    Bridge,outbound,150,60,18.0,20.0,38.0,11.0
    Bridge,inbound,200,60,49.0,18.0,7.0,11.0

    """
}

test "only a comma or a double quote gets a name quoted" {
  expect field("Mill Lane, north") == `"Mill Lane, north"`
  expect field(`The "Plough"`) == `"The ""Plough"""`
  expect field(`"`) == `""""`

  name = each("St Mary's  Brücke", "A; B", "=1+1", "007", `\.`, "\u{feff}Gate")
  expect field(name) == name
}

table Piece   | text: Str {
  letter      | "a"
  accented    | "u\u{308}"
  comma       | ","
  quote       | "\""
  backslash   | "\\"
  equals      | "="
  order_mark  | "\u{feff}"
  inner_space | "x y"
}

test "a name reads back as it was typed" (first: Piece, rest: List<Piece>) {
  name = first.text + rest.map(piece => piece.text).join("")
  found = csv.rows(sheet_of("cycle: 60.5 s\nsignal {name}: green 30/20 s"), ',')
  expect found.size == 3
  expect found[1] == [name, "outbound", "0", "60.5", "0.0", "30.0", "30.0", ""]
  expect found[2] == [name, "inbound", "0", "60.5", "0.0", "20.0", "20.0", ""]
}
