// What the tests of several modules share.
import ./exceptions { Exceptions }
import ./house_style { HouseStyle }
import ./titles { Titles }

// Each argument is the text of that file.
pub fn style_with(exception_lines: Str = "", title_lines: Str = "") -> HouseStyle {
  titles = Titles.parse(title_lines)
  HouseStyle { titles, exceptions: Exceptions.parse(exception_lines, titles) }
}
