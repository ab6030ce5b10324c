// One way to read a typed name. There may still be a doubt about it, or a better one.
import ./doubts
import ./house_style { HouseStyle }
import ./layouts { Layout }
import ./names { Name }

pub data Reading { layout: Layout, name: Name }

// Reads a layout whose sure names are marked. Fails with a Doubt if its words make no name.
pub fn Reading.of(take layout: Layout, style: HouseStyle) -> Reading {
  layout.find_suffixes()
  titles = layout.titles()
  name_words = layout.name_words()
  doubts.check_layout(layout, titles, name_words, style)
  name = Name.of(titles, name_words, layout.suffixes(), style.exceptions)
  Reading { layout, name }
}
