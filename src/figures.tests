import ./examples { north, room, spot }
import ./mason { lay_out }

const hut = House {
  ..room(400, 300),
  columns: [spot(400, 300)],
  openings: [north(:door, 110, 100), north(:future_doorway, 260, 80)],
}

test "a course has one rectangle for each of its blocks, and labels each cut with its length" {
  (laid, index) = (lay_out(hut), each(0..12))
  drawn = course(laid, index)
  for kind in layout.BlockKind.all {
    expect drawn.text().count("class='{kind.name}'")
      == laid.courses[index].count(block => block.kind() == kind)
  }

  for block in laid.courses[index] {
    expect drawn.text().contains(rect(block.area, block.kind().name).text())
    if block.kind() is :cut { expect drawn.text().contains(">{block.length()}</text>") }
  }
}

test "a course shows its openings, its column and the distances between axes" {
  drawn = course(lay_out(hut), 0)
  expect drawn.text().contains("<rect class='opening' x='110' y='0' width='100' height='20'/>")
  expect drawn.text().contains("<rect class='column' x='400' y='300' width='20' height='20'/>")
  expect ["4.00", "3.00", "D1", "F2"].all(text => drawn.text().contains(">{text}<"))
  expect not course(lay_out(hut), 11).text().contains("D1")
}

test "a side view outlines the future doorway, and shows where the other walls run through" {
  drawn = side(lay_out(hut), hut.walls[0])
  expect drawn.text().contains("<rect class='doorway' x='260' y='-220' width='80' height='220'/>")
  expect drawn.text().count("class='crossing'") == 12
}
