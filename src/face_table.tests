import csv
import ./level { Point }

expect row(Face {
  at: Point { x: 4, y: 5, z: 6 },
  side: :top,
  material: '#',
  occlusions: [1, 0, 3, 2],
}) == "4,5,6,top,#,1,0,3,2,1\n"

test "a CSV reader gets back every value, and the lighter diagonal" (face: Face) {
  (at, ao) = (face.at, face.occlusions)
  [cells] = csv.rows(row(face), ',') else panic("a face has one row")
  expect cells[..5] == ["{at.x}", "{at.y}", "{at.z}", "{face.side.name}", "{Char(face.material)}"]
  expect cells[5..9] == ao.map(value => "{value}")
  expect cells[9..] == [if ao[0] + ao[2] <= ao[1] + ao[3] { "0" } else { "1" }]
}

test "a comma and a quote are quoted" {
  material: Material = each(',', '"')
  expect csv.rows(cell(material), ',') == [["{Char(material)}"]]
}
