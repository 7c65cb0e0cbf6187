import ./helpers { one_street_town }

test "on the usual terms, each site has its prices and its refusals" {
  town = one_street_town()
  expect town.price(:dump, :rubble) == -22
  expect town.price(:dump, :fridge) is none
  expect town.price(:scrapyard, :bathtub) == 64
  expect town.price(:scrapyard, :fridge) == 26
  expect town.price(:charity, :sofa) == 60
  expect town.price(:charity, :couch) is none
}

test "a thing's best site is the next best once that stops taking it, until there's none" {
  var town = one_street_town()
  town.scrapyard.terms.takes = [:furniture]
  expect town.best_site(:sofa) == :charity
  town.charity.terms.takes = []
  expect town.best_site(:sofa) == :scrapyard
  town.scrapyard.terms.takes = []
  expect town.best_site(:sofa) == :dump
  expect town.best_site(:fridge) is none
}
