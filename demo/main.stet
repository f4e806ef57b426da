// Lays out a flat of 13 by 9 meters, and prints it as an SVG picture. Lengths are in centimeters.

import abut { Frame, Item, Layout, Wish, divide }
import markup

type Room = hall | living | kitchen | dining | study | bedroom | ensuite | nursery | bath | pantry

const frame = Frame { width: 1300, height: 900 }

// The sketch is on a grid of 10 by 10, and the areas are in square meters.
table item_for(room: Room) -> Item {
  :hall    => Item { x: 5, y: 6, area: 12, min_width: 120, min_height: 120, pins: [:bottom] }
  :living  => Item { x: 2, y: 2, area: 26, min_width: 380, min_height: 380, pins: [:top, :left] }
  :kitchen => Item { x: 2, y: 9, area: 11, min_width: 240, min_height: 240, pins: [:bottom] }
  :dining  => Item { x: 1, y: 6, area: 12, min_width: 260, min_height: 260, pins: [:left] }
  :study   => Item { x: 5, y: 1, area: 10, min_width: 240, min_height: 240, pins: [:top] }
  :bedroom => Item { x: 8, y: 2, area: 18, min_width: 320, min_height: 320, pins: [:top] }
  :ensuite => Item { x: 9, y: 5, area: 6, min_width: 160, min_height: 160 }
  :nursery => Item { x: 9, y: 8, area: 12, min_width: 260, min_height: 260, pins: [:right] }
  :bath    => Item { x: 7, y: 9, area: 6, min_width: 170, min_height: 170 }
  :pantry  => Item { x: 0, y: 9, area: 4, min_width: 120, min_height: 120 }
}

fn door(a: Room, b: Room, weight: Int) -> Wish {
  Wish { a: Int(a), b: Int(b), length: 100, weight }
}

const wishes: List<Wish> = [
  door(:hall, :living, 5),
  door(:hall, :kitchen, 3),
  door(:hall, :study, 3),
  door(:hall, :bedroom, 5),
  door(:hall, :nursery, 5),
  door(:hall, :bath, 5),
  door(:living, :dining, 3),
  door(:kitchen, :dining, 5),
  door(:kitchen, :pantry, 5),
  door(:bedroom, :ensuite, 5),
  door(:bedroom, :nursery, 2),
  door(:living, :study, 1),
  door(:kitchen, :nursery, 1),
]

fn main() {
  layout = divide(frame, Room.all.map(room => item_for(room)), wishes)
  Console.print(picture(layout).text())
  for index in layout.unmet {
    wish = wishes[index]
    Log.line("no door from {Room.all[wish.a].name} to {Room.all[wish.b].name}")
  }
}

fn picture(layout: Layout) -> Html {
  var shapes = List<Html>()
  for index, rect in layout.rects {
    room = Room.all[index]
    (x, y) = ((rect.left + rect.right) / 2, (rect.top + rect.bottom) / 2)
    area = (F64(rect.area()) / 10_000.0).to_fixed(1)
    shapes.push("""
      <rect x="{rect.left}" y="{rect.top}" width="{rect.width()}" height="{rect.height()}"
        fill="hsl({index * 108} 45% 88%)" stroke="#333" stroke-width="8"/>
      <text x="{x}" y="{y}" font-size="30">{room.name}</text>
      <text x="{x}" y="{y + 30}" font-size="20">{area} of {item_for(room).area} m²</text>
      """)
  }

  // A wish that's met gets a doorway in the middle of its wall.
  for index, wish in wishes {
    if layout.unmet.has(index) { continue }
    (a, b) = (min(wish.a, wish.b), max(wish.a, wish.b))
    wall = layout.walls.first_where(each => each.a == a and each.b == b) else panic("it's met")
    line = wall.segment
    shapes.push("""
      <line x1="{line.x1}" y1="{line.y1}" x2="{line.x2}" y2="{line.y2}" stroke="white"
        stroke-width="10" stroke-dasharray="0 {(line.length() - 76) / 2} 76 {line.length()}"/>
      """)
  }

  """
    <svg xmlns="http://www.w3.org/2000/svg" font-family="sans-serif" text-anchor="middle"
      viewBox="-20 -20 {frame.width + 40} {frame.height + 40}">{shapes}</svg>
    """
}
