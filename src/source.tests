import ./parser

fn source_of(text: Str) -> Source {
  parser.parse_change(text).last()?.entry?.source else panic("not a definition")
}

test "just the entry's name is replaced, and the result is what the parser would give" {
  // Each $ is the entry.
  written = each(
    "set  $ m=up( $+m_1 ,\t2[m])  + $*xm",
    "order $ kg/m = waste ($, 1[m/m]) * 1[kg/m]",
    "set x m into $ = sum( $ )+sum($)",
    "set x m into a,$ , b=1[m]",
    "set x m2 = net(y,$,2[m2], 1)",
    "rule $ over 1[m2]",
    "rule $ all",
    "group $ m raw",
    "set x m = 1[m]",
  )
  name = each("m m2 kg set order rule group into up sum net waste over all raw".words().list())
  new_name = each("z", "a_longer_name")
  before = source_of("del w; set v m = {name};\t {written.replace("$", name)} ")
  expect before.renamed(name, new_name) == source_of(written.replace("$", new_name))
}
