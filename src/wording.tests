test is_town_line {
  "Salem OR 97301"                    => true
  "ST. PAUL, MN  55101-2204"          => true
  "Albany, New York 12207"            => true
  "Ottawa ON K1A 0B1"                 => true
  "London SW1A 1AA"                   => true
  "Salem OR 97301 USA"                => true
  "Ann Lee, Permit 20451"             => false
  "Lee, Ann 204510017"                => false
  "Salem, Oregon 973011234"           => true
  "P.O. Box 12345"                    => false
  "9 Elm St, Suite 12000"             => false
  "Permit ID 20451"                   => false
  "File No. 20451"                    => false
  "OR 97301"                          => false
  "Site: 12 Elm St, Salem OR 97301"   => false
  "Re 12 Elm St, Salem, Oregon 97301" => false
  ""                                  => false
}

test postcode_count {
  "Salem OR 97301 Bend OR 97701"              => 2
  "Salem OR 97301Bend OR 97701"               => 2
  "12345 Elm St, Bend OR 97701"               => 1
  "."                                         => 0
  "6694 Mill Ln 62310 Old Mill Rd"            => 0
  "Salem OR 97301 62310 Old Mill Rd"          => 1
  "Salem OR 97301 St Paul OR 97137"           => 2
  "Salem, Oregon 97301Albany, New York 12207" => 2
  "Ottawa ON K1A 0B1Leeds LS1 4DYAnn Lee"     => 2
  "9 Elm St, Suite 12000, Permit 20451"       => 0
  "Site: 12 Elm St, Salem OR 97301"           => 0
  "Salem OR 97301 Avon CT 06001"              => 2
}

test has_text_after_postcode {
  "Salem OR 97301 45 Oak St" => true
  "Salem OR 97301-123445"    => true
  "Salem OR 97301-1234"      => false
  "Salem OR 97301 USA"       => false
  "Permit ID 20451 Ward 3"   => false
}

test opens_a_line {
  "45 Elm St"   => true
  "45B 5th Ave" => true
  "P.O. Box 9"  => true
  "c/o Ann Lee" => true
  "4 45 Elm St" => false
  "2nd Floor"   => false
  "4"           => false
  "Ann Lee"     => false
}

test could_continue_a_line {
  "Apt. 4"             => true
  "#4"                 => true
  "Northwest45 Elm St" => true
  "OR 97301"           => true
  "12 45 Elm St"       => true
  "& Sons"             => true
  "45 Elm St"          => false
  "Salem OR 97301"     => false
}

test is_unfinished {
  "12 Elm St Apt"   => true
  "12 Elm St,"      => true
  "Ann and"         => true
  "12 Elm St Apt 4" => false
}

test is_whole_street {
  "12 Elm St."           => true
  "12 Elm St NW"         => true
  "12 Elm St Unit B"     => true
  "12 Martin Luther"     => false
  "Friends of the Trail" => false
}

test has_street_before_town {
  "12 Elm St, Salem OR 97301"             => true
  "Lot at 12 Elm St Salem OR 97301"       => true
  "Salem OR 97301"                        => false
  "29 Palms CA 92277"                     => false
  "Salem OR 9730145 Long Meadow Rd Apt 4" => false
}

test could_split_a_postcode {
  "Salem OR", "9730145 Oak St"                  => true
  "Site: 1 Elm St, Omaha NE", "68101 Fox Farms" => true
  "Salem, Oregon", "97301 Bend, Oregon 97701"   => true
  "Salem, OR 97301", "62310 Oak St"             => false
  "12 Ferry St NE", "62310 Oak St"              => false
  "Salem OR", "45 Oak St"                       => false
}

test is_note {
  "Permit 1001"    => true
  "#1001"          => true
  "File No. 20451" => true
  "Attn: Jo Webb"  => true
  "USA"            => true
  "Do Not Forward" => true
  "Ann Lee #101"   => false
  "Ann Lee Apt 4"  => false
  "Page 2"         => false
  "9 Ash Ave"      => false
  "Salem OR 97301" => false
}
