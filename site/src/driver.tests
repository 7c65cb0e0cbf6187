// Steps that the page's tests share. They all play day 1, which is:
//
//   Place      Corner  Until     Quote  Pile
//   Abbott     7, 2    4:00 pm   120    chairs, boxes, wardrobe, bookcase, dresser, TVs
//   Baptiste   1, 1    11:00 am  80     chairs, pipes, ladder, lumber, cabinet, bags
//   Fontaine   4, 0    1:00 pm   110    mattress, couch, sofa, fridge, bags
//   Gupta      4, 4    4:00 pm   130    bookcase, heater, speakers, couch, carpet, boxes, washer
//   Lindqvist  11, 1   3:00 pm   120    bags, lumber, rubble, drywall, carpet, bathtub, lumber, pipes
//   Nakamura   8, 4    2:00 pm   120    TVs, sofa, mattress, fridge, couch
//   Underhill  5, 2    12:00 pm  90     drywall, lumber, bags, rubble, pipes, carpet
//   Dump       11, 3   5:00 pm
//   Scrapyard  8, 1    3:00 pm
//   Charity    2, 2    2:00 pm
//   Yard       10, 4
import test_tabs { BrowserTab, css }

pub fn stop(name: Str, part: Str = "") -> Text { css(".stop[data-place='{name}'] {part}") }

// The time, the profit, hauling, resale, fees, wages and fuel, and shifting.
pub fn figures(tab: BrowserTab) -> List<Text> { tab.texts(css(".figures dd")) }
