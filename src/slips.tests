fn verdict(name: Str) -> Text {
  check_name(7, name) catch e { return e.text() }
  "accepted"
}

test "the message for a card says how to mend both a slip and a real name" {
  expect verdict("Spark, 4 x Cinder")
    == "line 7: a card seems to have run into 'Spark, 4 x Cinder'. Put each card on its own line. "
      + "If it's a real name, leave out the space before the x, as in '2x Ore'"
}

test "the message for a setting says how to mend both a slip and a real name" {
  expect verdict("Diamond, stock: Foil")
    == "line 7: a setting seems to have run into 'Diamond, stock: Foil'. "
      + "Put a card's setting after a |, as in '| stock = Foil', "
      + "and a deck's on its own line above the cards, as in 'spares = 50'. "
      + "If it's a real name, use a dash for the colon, as in 'Rolling Stock - Caboose'"
}

test holds_card {
  "4 x Cinder"             => true
  "Cave4  ×  Cinder"       => true
  "Spark 4\u{a0}X\u{a0}C"  => true
  "Jekyll x Hyde 2 x Ore"  => true
  "Map 63 x 88 mm"         => true
  "Trade: 1x Wood, 2x Ore" => false
  "Spark, 4x Cinder"       => false
  "Spark, 4 xCinder"       => false
  "Jekyll x Hyde"          => false
  "4th x Fifth"            => false
  "2 xx Ore"               => false
  "Damage 2 x"             => false
  "x Factor"               => false
  "Spark"                  => false
}

test holds_setting {
  "stock: Foil"                       => true
  "Rolling Stock: Caboose"            => true
  "Gem (BACK  :Lair)"                 => true
  "Gem, stock\u{a0}: Foil"            => true
  "Promo 3spares:"                    => true
  "Gem—back: Lair"                    => true
  "Payback: Double, back: Lair: Deep" => true
  "Act 1:back:"                       => true
  "Payback: Double"                   => false
  "Caféback: Gold"                    => false
  "Cafe\u{301}back: Gold"             => false
  "Stocks: Rising"                    => false
  "Spare: Wheel"                      => false
  "Rolling Stock - Caboose"           => false
  "Back to Base: Now"                 => false
  "Order: Fall Back"                  => false
  ":"                                 => false
}
