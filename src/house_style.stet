// What the office has listed. Every name is read with both lists.
import ./exceptions { Exceptions }
import ./titles { Titles }

pub data HouseStyle { titles: Titles, exceptions: Exceptions }

pub fn HouseStyle.built_in() -> HouseStyle {
  HouseStyle { titles: Titles.built_in(), exceptions: Exceptions.empty() }
}

pub fn HouseStyle.without_exceptions(self) -> HouseStyle {
  HouseStyle { titles: @titles, exceptions: Exceptions.empty() }
}
