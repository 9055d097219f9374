// Between the screen and the hall: where a pointer is, and who's drawn there. No other file turns
// pixels into the hall's units, or back.
import browser
import page
import ../rules/hall
import ../rules/vector { Vector }

// Where an event is, in pixels from the picture's top left corner.
pub fn pixel_of(event: PointerEvent) -> Vector { Vector { x: event.x, y: event.y } }

// The picture may be drawn at any size, which each of its events tells.
pub fn to_hall(pixel: Vector, event: PointerEvent) -> Vector { pixel * (hall.width / event.width) }

pub fn point_of(event: PointerEvent) -> Vector { to_hall(pixel_of(event), event) }

// A pointer that's at rest sends no events, so this measures the picture afresh.
fn to_window(point: Vector) -> Vector? {
  picture = try page.rect(".concourse")
  Vector { x: picture.x, y: picture.y } + point * (picture.width / hall.width)
}

// The traveler whose figure, suitcase, tag or name plate is on top at this point of the hall, or
// whose mark is if marks count. Each of those says `data-who`, and anything else is looked through.
// The browser is asked, since the shapes, their sizes and their order come from the views, the
// style sheets and any animation that's under way.
pub fn traveler_on_top(point: Vector, with_marks: Bool = false) -> Int? {
  pixel = try to_window(point)
  for element in document.elements_from_point(pixel.x, pixel.y) {
    piece = element.closest("[data-who]") else continue
    if with_marks or piece.closest(".prospects") is none {
      return piece.get_attribute("data-who")?.to_int()
    }
  }

  none
}
