test "a set's sites are visited in order" {
  var sites = List<Int>()
  each_site(only(0) | only(7) | only(19), site => sites.push(site))
  expect sites == [0, 7, 19]
}
