fn verdict(name: Str) -> Text {
  check_name(7, name) catch e { return e.text() }
  "accepted"
}

test "the message for a card says how to mend both a slip and a real name" {
  expect verdict("Spark, 4 x Cinder")
    == "line 7: a card seems to have run into 'Spark, 4 x Cinder'. Put each card on its own line. "
      + "If it's a real name, leave out the space before the x, as in '2x Ore'"
}

test holds_card {
  "4 x Cinder"             => true
  "Cave4  ×  Cinder"       => true
  "Spark 4\u{a0}X\u{a0}C"  => true
  "Jekyll x Hyde 2 x Ore"  => true
  "Map 63 x 88 mm"         => true
  "Trade: 1x Wood, 2x Ore" => false
  "Spark, 4x Cinder"       => false
  "Spark, 4 xCinder"       => false
  "Jekyll x Hyde"          => false
  "4th x Fifth"            => false
  "2 xx Ore"               => false
  "Damage 2 x"             => false
  "x Factor"               => false
  "Spark"                  => false
}
