// What a picture is able to show. Positions are measured on the object, from the top left corner of
// a face as one looks at it.
import json { Json }

pub type Millimetres = Decimal(3)
pub type Offset = Millimetres where 0 <= it <= 1_000_000
pub type Length = Millimetres where 0 < it <= 1_000_000

pub data Area is Json { x_mm: Offset, y_mm: Offset, width_mm: Length, height_mm: Length }

// The part of a face that a picture shows, and the narrowest flaw that it could reveal there.
pub data View { face: Text, area: Area, smallest_flaw_mm: Length }

// Where some damage is. Its size is how narrow it is, such as a scratch's width, since that decides
// how much detail it takes to see it.
pub data Flaw { face: Text, area: Area, size_mm: Length }

pub spec fn Area.has_point(self, x: Millimetres, y: Millimetres) -> Bool {
  @x_mm <= x < @x_mm + @width_mm and @y_mm <= y < @y_mm + @height_mm
}

pub fn Area.covers(self, inner: Area) -> Bool {
  claim result == every x: Millimetres {
    every y: Millimetres {
      if inner.has_point(x, y) { @has_point(x, y) }
    }
  }

  // If any point of `inner` is outside, one of these two corners is.
  spec last_x = inner.x_mm + inner.width_mm - 0.001
  spec last_y = inner.y_mm + inner.height_mm - 0.001
  prove inner.has_point(inner.x_mm, inner.y_mm) and inner.has_point(last_x, last_y)

  @x_mm <= inner.x_mm
    and @y_mm <= inner.y_mm
    and inner.x_mm + inner.width_mm <= @x_mm + @width_mm
    and inner.y_mm + inner.height_mm <= @y_mm + @height_mm
}

pub fn Area.overlaps(self, other: Area) -> Bool {
  claim result == any x: Millimetres {
    any y: Millimetres { @has_point(x, y) and other.has_point(x, y) }
  }

  // If they share any point, they share this one.
  spec left = max(@x_mm, other.x_mm)
  spec top = max(@y_mm, other.y_mm)
  prove @has_point(left, top) == (left < @x_mm + @width_mm and top < @y_mm + @height_mm)

  @x_mm < other.x_mm + other.width_mm
    and other.x_mm < @x_mm + @width_mm
    and @y_mm < other.y_mm + other.height_mm
    and other.y_mm < @y_mm + @height_mm
}

pub fn Area.right(self) -> Millimetres { @x_mm + @width_mm }
pub fn Area.bottom(self) -> Millimetres { @y_mm + @height_mm }

// The smallest area that covers both.
pub fn Area.joined(self, other: Area) -> Area {
  claim result.covers(self) and result.covers(other)

  x_mm = min(@x_mm, other.x_mm)
  y_mm = min(@y_mm, other.y_mm)
  width_mm = max(@right(), other.right()) - x_mm
  height_mm = max(@bottom(), other.bottom()) - y_mm
  Area { x_mm, y_mm, width_mm, height_mm }
}

// Areas that only share an edge or a corner don't overlap.
pub fn Flaw.overlaps(self, other: Flaw) -> Bool {
  claim result
    == (@face == other.face and any x: Millimetres {
      any y: Millimetres { @area.has_point(x, y) and other.area.has_point(x, y) }
    })

  @face == other.face and @area.overlaps(other.area)
}

pub spec fn View.shows_every_point_of(self, flaw: Flaw) -> Bool {
  @face == flaw.face and every x: Millimetres {
    every y: Millimetres {
      if flaw.area.has_point(x, y) { @area.has_point(x, y) }
    }
  }
}

// Whether the flaw would have to be visible, if it was anywhere on its spot.
pub fn View.can_clear_whole_spot(self, flaw: Flaw) -> Bool {
  claim result == (@smallest_flaw_mm <= flaw.size_mm and @shows_every_point_of(flaw))

  @face == flaw.face and @area.covers(flaw.area) and @smallest_flaw_mm <= flaw.size_mm
}

// Whether the flaw might be visible. A registrar who does see it in a coarse or partial picture is
// believed. Otherwise they'd have to overstate its size, and coarse pictures would then clear it.
pub fn View.may_show(self, flaw: Flaw) -> Bool {
  claim if @can_clear_whole_spot(flaw) { result }
  claim result
    == (@face == flaw.face and any x: Millimetres {
      any y: Millimetres { @area.has_point(x, y) and flaw.area.has_point(x, y) }
    })

  @face == flaw.face and @area.overlaps(flaw.area)
}

// Whether the flaw would have to be visible, if it was in what the picture shows of its spot. Only
// then does its absence mean anything.
pub fn View.can_clear_its_part(self, flaw: Flaw) -> Bool {
  claim if @can_clear_whole_spot(flaw) { result }
  claim result
    == (@smallest_flaw_mm <= flaw.size_mm and any x: Millimetres {
      any y: Millimetres { @has_in_part(flaw, x, y) }
    })

  @may_show(flaw) and @smallest_flaw_mm <= flaw.size_mm
}

// Whether this is a point of the flaw's spot, and the picture shows it.
pub spec fn View.has_in_part(self, flaw: Flaw, x: Millimetres, y: Millimetres) -> Bool {
  @face == flaw.face and @area.has_point(x, y) and flaw.area.has_point(x, y)
}

// Whether `area` is just what the picture shows of the spot.
pub spec fn View.has_part(self, flaw: Flaw, area: Area) -> Bool {
  every x: Millimetres {
    every y: Millimetres { area.has_point(x, y) == @has_in_part(flaw, x, y) }
  }
}

// A picture's part is what it shows of the flaw's spot.
pub fn View.part(self, flaw: Flaw) -> Area {
  require @may_show(flaw)
  claim @has_part(flaw, result)

  x_mm = max(@area.x_mm, flaw.area.x_mm)
  y_mm = max(@area.y_mm, flaw.area.y_mm)
  width_mm = min(@area.right(), flaw.area.right()) - x_mm
  height_mm = min(@area.bottom(), flaw.area.bottom()) - y_mm
  Area { x_mm, y_mm, width_mm, height_mm }
}
