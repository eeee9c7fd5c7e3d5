// The screens that the tests draw on.
import ./camera { Screen }
import ./point { Point }

pub fn tall(width: F64, height: F64) -> Screen {
  Screen { canvas: Point(width, height), is_tall: true }
}

pub fn wide(width: F64, height: F64) -> Screen {
  Screen { canvas: Point(width, height), is_tall: false }
}

// Where README.md promises that the figures keep clear. On a phone, a tip of two lines and a touch
// screen's larger buttons each take some of the canvas. A laptop's is the same with either.
pub table Promised     | window: (Int, Int) | screen: Screen {
  phone                | (390, 700)         | tall(390.0, 507.0)
  phone_long_tip       | (390, 700)         | tall(390.0, 487.0)
  laptop               | (1280, 800)        | wide(1280.0, 664.0)
  touch_phone          | (390, 700)         | tall(390.0, 499.0)
  touch_phone_long_tip | (390, 700)         | tall(390.0, 480.0)
}

// The seeds were picked on these, in the usual view.
pub const seed_screens: List<Promised> = [:phone, :phone_long_tip, :laptop]
