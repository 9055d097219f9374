// Who's drawn at a point of the picture. The browser is asked, since the shapes, their sizes and
// their order come from the views, the style sheets and any animation that's under way.
import browser
import page
import ../rules/hall
import ../rules/vector { Vector }

// The traveler whose figure, suitcase, tag or name plate is on top there, or whose mark is if marks
// count. Each of those says `data-who`, and anything else is looked through.
pub fn owner_at(point: Vector, with_marks: Bool = false) -> Int? {
  picture = try page.rect(".concourse")
  pixel = Vector { x: picture.x, y: picture.y } + point * (picture.width / hall.width)
  for element in document.elements_from_point(pixel.x, pixel.y) {
    piece = element.closest("[data-who]") else continue
    if with_marks or piece.closest(".prospects") is none {
      return piece.get_attribute("data-who")?.to_int()
    }
  }

  none
}
