fn is_before(field: Field, first: Str, second: Str) -> Bool {
  keys = [first, second].filter_map(address => field.key(address.split('/').map(line => "{line}")))
  keys[0] < keys[1]
}

test is_before {
  :postcode, "A/Salem OR 97301/USA", "A/Bend OR 97701"           => true
  :postcode, "A/Salem OR 97301-1111", "A/Salem OR 97301-2222"    => false
  :town, "A/Bend OR 97701", "A/Salem OR 97301"                   => true
  :first_line, "élise/x", "Fay/x"                                => true
  :surname, "Zoe Abel, Jr./x", "Ann Best/x"                      => true
  :street, "A/90 Elm St/x", "A/1 Oak St/x"                       => true
  :street, "A/9 Elm St/x", "A/10 Elm St/x"                       => true
  :house_number, "A/9 Oak St/x", "A/10 Elm St/x"                 => true
  :first_line_number, "Zoe #99/x", "Ann #100/x"                  => true
  :second_line, "#2/Ann Best", "#1/Zoe Abel"                     => true
  :second_line_surname, "#2/Zoe Abel", "#1/Ann Best"             => true
  :last_line, "B/Salem OR 97301/Lot 9", "A/Bend OR 97701/Lot 10" => true
}

expect Field.street.key(["Ann Lee", "General Delivery", "Salem"]) is none
expect Field.postcode.key(["Ann Lee", "Salem"]) is none
