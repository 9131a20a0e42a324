// Lays out a sample gallery, and prints it as an SVG picture. Featured pictures are orange, and
// pairs that belong together are green.

import justified { Options, Picture, Rectangle }
import markup

data Photo { title: Text, picture: Picture }

const landscape = Picture { width: 6000, height: 4000 }
const portrait = Picture { width: 4000, height: 6000 }
const square = Picture { width: 1080, height: 1080 }
const panorama = Picture { width: 10_000, height: 2500 }

const photos: List<Photo> = [
  Photo { title: "Harbor", picture: landscape },
  Photo { title: "Lighthouse", picture: portrait },
  Photo { title: "Nets", picture: square },
  Photo { title: "Ferry", picture: landscape },
  Photo { title: "Gull", picture: portrait },
  Photo { title: "Dunes", picture: landscape },
  Photo { title: "The bay", picture: panorama },
  Photo { title: "Low tide", picture: Picture { ..square, keep_with_next: true } },
  Photo { title: "High tide", picture: square },
  Photo { title: "Steps", picture: portrait },
  Photo { title: "Sunset", picture: Picture { ..landscape, is_featured: true } },
  Photo { title: "Market", picture: landscape },
  Photo { title: "Door", picture: portrait },
  Photo { title: "Cliffs", picture: landscape },
  Photo { title: "Anna", picture: Picture { ..portrait, keep_with_next: true } },
  Photo { title: "Ben", picture: portrait },
  Photo { title: "Shells", picture: square },
  Photo { title: "Pier", picture: landscape },
  Photo { title: "Road", picture: landscape },
  Photo { title: "Home", picture: square },
]

fn color(at: Size) -> Str {
  picture = photos[at].picture
  is_paired = picture.keep_with_next or (at > 0 and photos[at - 1].picture.keep_with_next)
  if picture.is_featured { "#c2571a" } else if is_paired { "#2f7d5b" } else { "#46648c" }
}

fn tile(title: Str, fill: Str, place: Rectangle) -> Html {
  """
    <svg x="{place.x}" y="{place.y}" width="{place.width}" height="{place.height}">
      <rect width="100%" height="100%" fill="{fill}"/>
      <text x="10" y="22" fill="white">{title}</text>
      <text x="10" y="42" fill="white" opacity="0.7">{place.width} × {place.height}</text>
    </svg>
    """
}

fn main() {
  options = Options { width: 960, row_height: 160, gap: 8 }
  gallery = justified.layout(photos.map(photo => photo.picture), options)

  var tiles = List<Html>()
  for at, place in gallery.rectangles { tiles.push(tile(photos[at].title, color(at), place)) }
  svg: Html = """
    <svg xmlns="http://www.w3.org/2000/svg" width="{options.width}" height="{gallery.height}" font-family="sans-serif" font-size="14">
    {tiles}
    </svg>
    """
  Console.print(svg.text())
}
